import ./samples { bank_of, network }

test "an island with two changes costs one trip, and one with none costs nothing" {
  networks = [
    network(0, 7, island: 2, devices: 3),
    network(0, 7, island: 1, devices: 50),
    network(0, 7, island: 0, devices: 4),
    network(0, 7, island: 2, devices: 5),
  ]
  decisions: List<Decision> = [:renumber(1), :keep, :renumber(1), :renumber(1)]
  found = bill(bank_of([100, 2000, 30_000], networks, device_cost: 2), decisions)

  expect found.trips == [
    Trip { island: 0, networks: [2], devices: 4 },
    Trip { island: 2, networks: [0, 3], devices: 8 },
  ]
  expect found.travel == 30_100 and found.effort == 24 and found.total() == 30_124
}

test "a network with no devices still needs the trip" {
  networks = [network(0, 7, devices: 0), network(0, 7)]
  expect bill(bank_of([100], networks), [:renumber(1), :keep]).total() == 100
}

expect bill(bank_of([100], []), []) == Bill { trips: [], travel: 0, effort: 0 }
