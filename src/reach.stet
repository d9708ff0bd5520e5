// Works out who must communicate with whom, for a whole bank at once. It goes zone by zone, since
// looking for a third network for each pair would take the cube of the bank's size.
import bitset { BitSet }
import ./bank { Network, must_communicate }

// For each network, the positions of those that it must communicate with, including its own.
pub fn peers_of(networks: [Network]) -> List<BitSet> {
  gather(networks, List.filled_by(networks.size, at => BitSet.of([at])))
}

// For each network, the union of the `sets` of those that it must communicate with.
pub fn gather(networks: [Network], sets: [BitSet]) -> List<BitSet> {
  var gathered = List.filled(networks.size, BitSet.new())
  for _, members in members_by_zone(networks) { share(sets, members, members, edit gathered) }

  all = List<Size>.filled_by(networks.size, at => at)
  unzoned = all.filter(at => networks[at].zones.is_empty())
  share(sets, unzoned, all, edit gathered)
  share(sets, all, unzoned, edit gathered)
  gathered
}

fn members_by_zone(networks: [Network]) -> Map<Int, List<Size>> {
  var members = Map<Int, List<Size>>()
  for at, network in networks {
    for zone in network.zones { members.get_or_insert(zone, []).push(at) }
  }

  members
}

// Adds each giver's set to what each taker has gathered.
fn share(sets: [BitSet], givers: [Size], takers: [Size], edit gathered: List<BitSet>) {
  var pool = BitSet.new()
  for giver in givers { pool.add_all(sets[giver]) }
  for taker in takers { gathered[taker].add_all(pool) }
}
