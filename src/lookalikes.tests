import random
import ./samples { model_lookalikes, network }

fn if_all_stay(networks: [Network]) -> List<Lookalike> {
  find(networks, List.filled(networks.size, Decision.keep))
}

expect find([], []) == []

test "two networks are only alike if one network must reach both" {
  pair = [network(0, 7, zones: [1]), network(7, 9, zones: [2])]
  alike = [Lookalike { later: 1, partner: 0, third: 2 }]
  expect if_all_stay(pair) == []
  expect if_all_stay(pair + [network(20, 29)]) == alike
  expect if_all_stay(pair + [network(20, 29, zones: [2, 1])]) == alike
  expect if_all_stay(pair + [network(20, 29, zones: [1, 3]), network(30, 39, zones: [3, 2])]) == []
}

test "the two have to stay, and the third needn't" {
  networks = [network(0, 7, zones: [1]), network(0, 7, zones: [2]), network(0, 7)]
  expect find(networks, [:keep, :keep, :renumber(0)])
    == [Lookalike { later: 1, partner: 0, third: 2 }]
  expect find(networks, [:keep, :renumber(2), :keep]) == []
  expect find(networks, [:renumber(2), :keep, :keep]) == []
}

test "fixed networks can be alike, but not if they clash" {
  fixed = [1, 1, 2].map(zone => network(0, 7, is_fixed: true, zones: [zone]))
  expect if_all_stay(fixed + [network(8, 9)]) == [Lookalike { later: 2, partner: 0, third: 3 }]
}

test "the first partner is named, even if another has an earlier third" {
  networks = [
    network(10, 10, zones: [3, 4]),
    network(0, 7, zones: [1]),
    network(0, 3, zones: [2]),
    network(4, 7, zones: [3]),
    network(0, 7, zones: [4]),
    network(11, 11, zones: [2, 4]),
    network(12, 12, zones: [2, 4]),
  ]
  expect if_all_stay(networks) == [Lookalike { later: 4, partner: 2, third: 5 }]
}

// Some banks have no unzoned network, which is a third for all, and some fill several words of
// bits.
test "the lookalikes are those that trying every three networks finds" (seed: u32) {
  var rng = random.new(seed)
  count = rng.below(if rng.chance(0.1) { 140 } else { 16 })
  unzoned_share = if rng.chance(0.3) { 0.1 } else { 0.0 }
  networks = List.filled_by(count, _ => {
    first = rng.below(8)
    zone_count = if rng.chance(unzoned_share) { 0 } else { rng.between(1, 3) }
    network(first, first + rng.below(3), zones: List.filled_by(zone_count, _ => rng.below(count)))
  })

  decisions =
    List<Decision>.filled_by(count, _ => if rng.chance(0.7) { :keep } else { :renumber(0) })
  expect find(networks, decisions) == model_lookalikes(networks, decisions)
}
