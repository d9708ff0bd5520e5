// Finds the networks that a third one can't tell apart.
import bitset { BitSet }
import ./bank { Network, Span, overlap }
import ./plan { Decision }
import ./reach { Reach, both_reach, must_reach, share_a_peer }

// Three positions: a network, its first lookalike, and the first network that both must reach.
pub data Lookalike { later: Size, partner: Size, third: Size }

// Both stay, they share an address, they needn't communicate, and both must reach a third.
pub spec fn are_alike(
  networks: [Network],
  decisions: [Decision],
  earlier: Int,
  later: Int,
) -> Bool {
  0 <= earlier < later < networks.size
    and decisions.size == networks.size
    and decisions[earlier] is :keep
    and decisions[later] is :keep
    and overlap(networks[earlier].span, networks[later].span)
    and not must_reach(networks, later, earlier)
    and share_a_peer(networks, later, earlier)
}

spec fn Lookalike.is_right(self, networks: [Network], decisions: [Decision]) -> Bool {
  are_alike(networks, decisions, @partner, @later)
    and (every earlier in 0..@partner { not are_alike(networks, decisions, earlier, @later) })
    and both_reach(networks, @partner, @later, @third)
    and every earlier in 0..@third { not both_reach(networks, @partner, @later, earlier) }
}

// `found` has each network that has a lookalike before it, once, in the file's order.
pub spec fn is_full_list(networks: [Network], decisions: [Decision], found: [Lookalike]) -> Bool {
  (every alike in found { alike.is_right(networks, decisions) })
    and (every later in 0..networks.size {
      every earlier in 0..later {
        if are_alike(networks, decisions, earlier, later) {
          any alike in found { alike.later == later }
        }
      }
    })
    and every j in 0..found.size {
      every i in 0..j { found[i].later < found[j].later }
    }
}

pub fn find(networks: [Network], decisions: [Decision]) -> List<Lookalike> {
  require decisions.size == networks.size
  claim is_full_list(networks, decisions, result)

  links = Reach(networks)
  spans = networks.map(network => network.span)
  var found = List<Lookalike>(), kept_so_far = BitSet.new()
  for later in 0..networks.size {
    invariant every at: Int {
      kept_so_far.has(at) == (0 <= at < later and decisions[at] is :keep)
    }

    invariant every alike in found { alike.later < later and alike.is_right(networks, decisions) }

    if decisions[later] is not :keep { continue }
    var candidates = copy kept_so_far
    candidates.retain_all(links.peers_of_peers[later])
    candidates.remove_all(links.peers[later])
    prove every earlier in 0..later {
      are_alike(networks, decisions, earlier, later)
        == (candidates.has(earlier) and overlap(spans[earlier], spans[later]))
    }

    if first_overlap(spans, candidates, later) is some(partner) {
      third = links.first_shared_peer(partner, later) else panic("a candidate shares a peer")
      found.push(Lookalike { later, partner, third })
    }

    kept_so_far.add(later)
  }

  found
}

// The first of the candidates before `later` that shares an address with it.
fn first_overlap(spans: [Span], candidates: BitSet, later: Size) -> Size? {
  require later < spans.size
  claim if result is some(at) {
    at < later and candidates.has(at) and overlap(spans[at], spans[later])
  }

  claim every at in 0..(result else later) {
    not (candidates.has(at) and overlap(spans[at], spans[later]))
  }

  for at in (try candidates.first_from(0))..later {
    if overlap(spans[at], spans[later]) and candidates.has(at) { return at }
  }

  none
}
