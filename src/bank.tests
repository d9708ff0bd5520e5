import ./samples { network }

test "ranges clash if they share even one address" {
  expect clash(network(0, 7), network(7, 9)) and clash(network(2, 3), network(0, 7))
  expect not clash(network(0, 7), network(8, 15))
}

test "only networks that must communicate clash" {
  expect clash(network(0, 7, zones: [1, 2]), network(0, 7, zones: [3, 2]))
  expect not clash(network(0, 7, zones: [1, 2]), network(0, 7, zones: [3]))
  expect clash(network(0, 7), network(0, 7, zones: [3]))
}
