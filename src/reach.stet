// Works out who must communicate with whom, for a whole bank at once. It goes zone by zone, since
// looking for a third network for each pair would take the cube of the bank's size.
import bitset { BitSet }
import ./bank { Network, must_communicate }

pub spec fn must_reach(networks: [Network], a: Int, b: Int) -> Bool {
  0 <= a < networks.size and 0 <= b < networks.size and must_communicate(networks[a], networks[b])
}

pub spec fn both_reach(networks: [Network], a: Int, b: Int, third: Int) -> Bool {
  must_reach(networks, a, third) and must_reach(networks, b, third)
}

pub spec fn share_a_peer(networks: [Network], a: Int, b: Int) -> Bool {
  any third in 0..networks.size { both_reach(networks, a, b, third) }
}

// Each list has a set of positions for each network. Its peers are those that it must communicate
// with, including itself.
pub data Reach { peers: List<BitSet>, peers_of_peers: List<BitSet> }

pub spec fn Reach.describes(self, networks: [Network]) -> Bool {
  @peers.size == networks.size
    and @peers_of_peers.size == networks.size
    and every a in 0..networks.size {
      every b: Int {
        @peers[a].has(b) == must_reach(networks, a, b)
          and @peers_of_peers[a].has(b) == share_a_peer(networks, a, b)
      }
    }
}

pub fn Reach.new(networks: [Network]) -> Reach {
  claim result.describes(networks)

  peers = gather(networks, List.filled_by(networks.size, at => BitSet.of([at])))
  prove every a in 0..networks.size {
    every b: Int { peers[a].has(b) == must_reach(networks, a, b) }
  }

  prove every a in 0..networks.size {
    every b in 0..networks.size { must_reach(networks, a, b) == peers[b].has(a) }
  }

  peers_of_peers = gather(networks, peers)
  prove every a in 0..networks.size {
    every b in 0..networks.size {
      every third in 0..networks.size {
        if both_reach(networks, a, b, third) { peers[third].has(b) and peers_of_peers[a].has(b) }
      }
    }
  }

  Reach { peers, peers_of_peers }
}

pub fn Reach.first_shared_peer(self, a: Size, b: Size) -> Size? {
  var both = copy @peers[a]
  both.retain_all(@peers[b])
  both.first_from(0)
}

// For each network, the union of the `sets` of those that it must communicate with.
fn gather(networks: [Network], sets: [BitSet]) -> List<BitSet> {
  require sets.size == networks.size
  claim result.size == networks.size
  claim invents_nothing(networks, sets, result)
  claim every a in 0..networks.size {
    every b in 0..networks.size {
      if must_reach(networks, a, b) { includes(result[a], sets[b]) }
    }
  }

  var gathered = List.filled(networks.size, BitSet.new())
  by_zone = members_by_zone(networks)
  for _, members in by_zone {
    invariant invents_nothing(networks, sets, gathered)
    invariant every a in 0..networks.size {
      every b in 0..networks.size {
        every zone in networks[a].zones {
          if networks[b].zones.has(zone) and not _rest.has(zone) { includes(gathered[a], sets[b]) }
        }
      }
    }

    share(sets, members, members, edit gathered)
  }

  all = List<Size>.filled_by(networks.size, at => at)
  unzoned = all.filter(at => networks[at].zones.is_empty())
  share(sets, unzoned, all, edit gathered)
  share(sets, all, unzoned, edit gathered)
  gathered
}

spec fn includes(whole: BitSet, subset: BitSet) -> Bool {
  every item: Int { not subset.has(item) or whole.has(item) }
}

spec fn invents_nothing(networks: [Network], sets: [BitSet], gathered: [BitSet]) -> Bool {
  sets.size == networks.size and gathered.size == networks.size and every a in 0..networks.size {
    every item: Int {
      if gathered[a].has(item) {
        any b in 0..networks.size { must_reach(networks, a, b) and sets[b].has(item) }
      }
    }
  }
}

fn members_by_zone(networks: [Network]) -> Map<Int, List<Size>> {
  claim every zone, members in result {
    every at in members { at < networks.size and networks[at].zones.has(zone) }
  }

  claim every at in 0..networks.size {
    every zone in networks[at].zones { result.get(zone) is some(members) and members.has(at) }
  }

  var members = Map<Int, List<Size>>()
  for at, network in networks {
    for zone in network.zones { members.get_or_insert(zone, []).push(at) }
  }

  members
}

// Adds each giver's set to what each taker has gathered.
fn share(sets: [BitSet], givers: [Size], takers: [Size], edit gathered: List<BitSet>) {
  require givers.all(at => at < sets.size), takers.all(at => at < gathered.size)
  claim gathered.size == old gathered.size
  claim every at in 0..gathered.size {
    every item: Int {
      gathered[at].has(item)
        == ((old gathered)[at].has(item)
          or (takers.has(at) and any giver in givers { sets[giver].has(item) }))
    }
  }

  var given = BitSet.new()
  for done, giver in givers {
    invariant every item: Int {
      given.has(item) == any i in 0..done { sets[givers[i]].has(item) }
    }

    given.add_all(sets[giver])
  }

  for done, taker in takers {
    invariant every at in 0..gathered.size {
      every item: Int {
        gathered[at].has(item)
          == ((old gathered)[at].has(item) or (takers[..done].has(at) and given.has(item)))
      }
    }

    gathered[taker].add_all(given)
  }
}
