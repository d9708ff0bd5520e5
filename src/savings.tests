import ./bank { Island }
import ./costs
import ./plan
import ./samples { bank_of, model_clash, network, random_bank }

const plenty = 10_000_000

fn cost_of_plan(bank: Bank) -> Int {
  costs.bill(bank, plan.decide(bank.networks, propose(bank, plenty).keep)).total()
}

test "on one island, the network with fewer devices changes" {
  networks = [network(0, 7, devices: 3), network(0, 7, devices: 40)]
  expect cost_of_plan(bank_of([100], networks)) == 103
}

test "more devices are renumbered nearby, to save a far trip" {
  networks = [network(0, 7, island: 1, devices: 3), network(0, 7, island: 0, devices: 40)]
  expect cost_of_plan(bank_of([10, 1000], networks)) == 50
}

test "a trip that a fixed network forces is used for other work too" {
  networks = [
    network(0, 7, island: 1, devices: 3),
    network(0, 7, island: 0, devices: 40),
    network(8, 9, island: 0, is_fixed: true),
    network(8, 9, island: 1, devices: 1),
  ]
  expect cost_of_plan(bank_of([10, 1000], networks)) == 1004
}

test "an island with a clash of its own isn't counted on being skipped" {
  networks = [
    network(0, 7, island: 1, devices: 3),
    network(0, 7, island: 0, devices: 40),
    network(8, 9, island: 1),
    network(8, 9, island: 1),
  ]
  expect cost_of_plan(bank_of([10, 1000], networks)) == 1004
}

test "two small networks stay in place of one that's larger than either" {
  networks = [network(0, 7, devices: 5), network(0, 3, devices: 3), network(4, 7, devices: 3)]
  expect cost_of_plan(bank_of([100], networks)) == 105
}

// This model is written from the spec, and shares nothing with the code.
// It tries every set of networks to change, each of which is the bits of a number.
fn model_least_cost(bank: Bank) -> Int {
  count = bank.networks.size
  var clashes = List<Int>(), fixed = 0
  for i, a in bank.networks {
    if a.is_fixed { fixed |= 1 << i }
    for j, b in bank.networks[..i] {
      if model_clash(a, b) and not (a.is_fixed and b.is_fixed) { clashes.push((1 << i) | (1 << j)) }
    }
  }

  var least = Int.max_value()
  for changed in 0..1 << count {
    if changed & fixed != 0 or clashes.any(pair => changed & pair == 0) { continue }
    var cost = 0, visited = Set<Int>()
    for i, each in bank.networks {
      if changed & (1 << i) == 0 { continue }
      cost += each.devices * bank.device_cost
      if visited.add(each.island) { cost += bank.islands[each.island].travel_cost }
    }

    least = min(least, cost)
  }

  least
}

test "a small bank gets the cheapest plan that there is" (seed: u32) {
  for round in 0..10 {
    bank = random_bank(Int(seed) * 10 + round)
    expect propose(bank, plenty).is_cheapest and cost_of_plan(bank) == model_least_cost(bank)
  }
}

test "wherever the search stops, a plan that's called the cheapest is" (seed: u32) {
  bank = random_bank(seed)
  least = model_least_cost(bank)
  for steps in 0..150 by 3 {
    proposal = propose(bank, steps)
    cost = costs.bill(bank, plan.decide(bank.networks, proposal.keep)).total()
    expect if proposal.is_cheapest { cost == least } else { cost >= least }
  }
}

test "the search doesn't overflow on the largest costs that are accepted" (seed: u32) {
  small = random_bank(seed)
  dearest = small.islands.sum(island => island.travel_cost)
    + small.networks.sum(each => each.devices) * small.device_cost
  scale = Int.max_value() / max(dearest, small.device_cost + 1)
  large = Bank {
    islands: small.islands.map(each => Island { ..each, travel_cost: each.travel_cost * scale }),
    networks: small.networks,
    device_cost: small.device_cost * scale,
  }

  expect cost_of_plan(large) == model_least_cost(small) * scale
}
