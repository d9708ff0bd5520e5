import ./samples { network }

expect decide([], []) == []

test "a preferred network stays, and is the reason for the others' change" {
  same = [network(0, 7), network(0, 7), network(0, 7)]
  expect decide(same, [1]) == [:renumber(1), :keep, :renumber(1)]
}

test "a proposal that breaks the rules is overruled" {
  networks = [network(0, 7), network(0, 3, is_fixed: true), network(8, 9), network(8, 9)]
  expect decide(networks, [0, 3, 2, 3]) == [:renumber(1), :keep, :renumber(3), :keep]
}

test "a fixed network is the reason where there is one" {
  networks = [network(0, 3), network(4, 7, is_fixed: true), network(0, 7)]
  expect decide(networks, []) == [:keep, :keep, :renumber(1)]
}

test "the reason is the first fixed network, or else the first that stays" {
  fixed = [network(0, 7), network(0, 3, is_fixed: true), network(4, 7, is_fixed: true)]
  expect decide(fixed, []) == [:renumber(1), :keep, :keep]
  networks = [network(0, 7), network(0, 3), network(4, 7)]
  expect decide(networks, [2, 1]) == [:renumber(1), :keep, :keep]
}

test "the first that stays is the reason, even if it wasn't proposed" {
  expect decide([network(0, 7), network(0, 3), network(4, 7)], [2]) == [:renumber(1), :keep, :keep]
}

test "fixed networks that clash both stay, and are listed once" {
  networks = [network(0, 7, is_fixed: true), network(0, 7), network(4, 5, is_fixed: true)]
  expect decide(networks, []) == [:keep, :renumber(0), :keep]
  expect fixed_clashes(networks) == [Pair { first: 0, second: 2 }]
}
