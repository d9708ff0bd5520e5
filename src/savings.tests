import ./costs
import ./plan
import ./samples { bank_of, network }

fn cost_of_plan(bank: Bank) -> Int {
  costs.bill(bank, plan.decide(bank.networks, networks_to_keep(bank))).total()
}

test "on one island, the network with fewer devices changes" {
  networks = [network(0, 7, devices: 3), network(0, 7, devices: 40)]
  expect cost_of_plan(bank_of([100], networks)) == 103
}

test "more devices are renumbered nearby, to save a far trip" {
  networks = [network(0, 7, island: 1, devices: 3), network(0, 7, island: 0, devices: 40)]
  expect cost_of_plan(bank_of([10, 1000], networks)) == 50
}

test "a trip that a fixed network forces is used for other work too" {
  networks = [
    network(0, 7, island: 1, devices: 3),
    network(0, 7, island: 0, devices: 40),
    network(8, 9, island: 0, is_fixed: true),
    network(8, 9, island: 1, devices: 1),
  ]
  expect cost_of_plan(bank_of([10, 1000], networks)) == 1004
}

test "an island with a clash of its own isn't counted on being skipped" {
  networks = [
    network(0, 7, island: 1, devices: 3),
    network(0, 7, island: 0, devices: 40),
    network(8, 9, island: 1),
    network(8, 9, island: 1),
  ]
  expect cost_of_plan(bank_of([10, 1000], networks)) == 1004
}
