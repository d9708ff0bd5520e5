// Finds the networks that a third one can't tell apart. Two are lookalikes if both stay, they share
// an address, they needn't communicate, and some network must communicate with both.
import bitset { BitSet }
import ./bank { Network, Span, must_communicate, overlap }
import ./plan { Decision }
import ./reach

// Three positions: a network, its first lookalike, and the first network that both must reach.
pub data Lookalike { later: Size, partner: Size, third: Size }

// Lists each network that has a lookalike before it, in the file's order.
pub fn find(networks: [Network], decisions: [Decision]) -> List<Lookalike> {
  peers = reach.peers_of(networks)
  peers_of_peers = reach.gather(networks, peers)
  spans = networks.map(network => network.span)
  var found = List<Lookalike>(), kept_so_far = BitSet.new()
  for later in 0..networks.size {
    if decisions[later] is not :keep { continue }
    var candidates = copy kept_so_far
    candidates.retain_all(peers_of_peers[later])
    candidates.remove_all(peers[later])
    if first_overlap(spans, candidates, later) is some(partner) {
      third = first_in_both(peers[partner], peers[later]) else panic("a candidate shares a peer")
      found.push(Lookalike { later, partner, third })
    }

    kept_so_far.add(later)
  }

  found
}

// The first of the candidates before `later` that shares an address with it.
fn first_overlap(spans: [Span], candidates: BitSet, later: Size) -> Size? {
  for at in (try candidates.first_from(0))..later {
    if overlap(spans[at], spans[later]) and candidates.has(at) { return at }
  }

  none
}

fn first_in_both(a: BitSet, b: BitSet) -> Size? {
  var both = copy a
  both.retain_all(b)
  both.first_from(0)
}
