import ./samples { bank_of, network }

test "ranges clash if they share even one address" {
  expect clash(network(0, 7), network(7, 9)) and clash(network(2, 3), network(0, 7))
  expect not clash(network(0, 7), network(8, 15))
}

test "only networks that must communicate clash" {
  expect clash(network(0, 7, zones: [1, 2]), network(0, 7, zones: [3, 2]))
  expect not clash(network(0, 7, zones: [1, 2]), network(0, 7, zones: [3]))
  expect clash(network(0, 7), network(0, 7, zones: [3]))
}

test "the trips and the effort together have to cost less than 2^63" {
  most = Int.max_value()
  one_device = [network(0, 7)]
  expect bank_of([most - 3, 1], one_device, device_cost: 2).has_countable_costs()
  expect not bank_of([most - 3, 2], one_device, device_cost: 2).has_countable_costs()
  expect not bank_of([most - 3, 1], one_device, device_cost: 3).has_countable_costs()
}

test "the devices have to be countable, even if they cost nothing" {
  crowded = network(0, 7, devices: 1 << 56)
  expect bank_of([0], List.filled(127, crowded), device_cost: 0).has_countable_costs()
  expect not bank_of([0], List.filled(128, crowded), device_cost: 0).has_countable_costs()
}
