// What the graph of savings has to say about a bank.
part of savings

spec fn node_count(bank: Bank) -> Int { bank.islands.size + bank.networks.size }

// Choosing the node leaves this network unchanged.
spec fn spares(bank: Bank, node: Int, at: Int) -> Bool {
  0 <= at < bank.networks.size
    and (node == bank.networks[at].island or node == bank.islands.size + at)
}

spec fn is_clash(bank: Bank, a: Int, b: Int) -> Bool {
  0 <= a < bank.networks.size
    and 0 <= b < bank.networks.size
    and a != b
    and clash(bank.networks[a], bank.networks[b])
}

spec fn is_fixed(bank: Bank, at: Int) -> Bool {
  0 <= at < bank.networks.size and bank.networks[at].is_fixed
}

spec fn must_change(bank: Bank, at: Int) -> Bool {
  not is_fixed(bank, at)
    and any other in 0..bank.networks.size { is_fixed(bank, other) and is_clash(bank, at, other) }
}

spec fn is_undecided(bank: Bank, at: Int) -> Bool {
  0 <= at < bank.networks.size and not is_fixed(bank, at) and not must_change(bank, at)
}

// A clash that could be resolved by changing either network.
spec fn is_open_clash(bank: Bank, a: Int, b: Int) -> Bool {
  is_clash(bank, a, b) and is_undecided(bank, a) and is_undecided(bank, b)
}

// The network leaves no choice about the node.
spec fn settles(bank: Bank, at: Int, node: Int) -> Bool {
  (is_fixed(bank, at) and node == bank.islands.size + at)
    or (must_change(bank, at) and spares(bank, node, at))
}

spec fn is_settled(bank: Bank, node: Int) -> Bool {
  any at in 0..bank.networks.size { settles(bank, at, node) }
}

spec fn are_rivals(bank: Bank, x: Int, y: Int) -> Bool {
  any a in 0..bank.networks.size {
    any b in 0..bank.networks.size {
      is_open_clash(bank, a, b) and spares(bank, x, a) and spares(bank, y, b)
    }
  }
}

spec fn has_weights_of(graph: Graph, bank: Bank) -> Bool {
  graph.weights.size == node_count(bank)
    and (every at in 0..bank.islands.size { graph.weight(at) == bank.islands[at].travel_cost })
    and every at in 0..bank.networks.size {
      graph.weight(bank.islands.size + at) == bank.networks[at].devices * bank.device_cost
    }
}

spec fn Savings.describes(self, bank: Bank) -> Bool {
  @invents_nothing(bank) and every a in 0..bank.networks.size {
    every b in 0..bank.networks.size { @shows(bank, a, b) }
  }
}

// The weights are right, no settled node is an option, and there's a reason for each pair of rivals
// and each missing option.
spec fn Savings.invents_nothing(self, bank: Bank) -> Bool {
  has_weights_of(@graph, bank)
    and (every x in 0..node_count(bank) {
      every y in 0..node_count(bank) {
        not @graph.excludes(x, y) or x == y or are_rivals(bank, x, y)
      }
    })
    and every node in 0..node_count(bank) {
      if is_settled(bank, node) {
        not @options.has(node)
      } else {
        @options.has(node) or are_rivals(bank, node, node)
      }
    }
}

// If the two networks have an open clash, no choice can spare both.
spec fn Savings.shows(self, bank: Bank, a: Int, b: Int) -> Bool {
  if not is_open_clash(bank, a, b) { return true }
  (island_a, node_a) = (bank.networks[a].island, bank.islands.size + a)
  (island_b, node_b) = (bank.networks[b].island, bank.islands.size + b)
  @graph.excludes(island_a, island_b)
    and @graph.excludes(island_a, node_b)
    and @graph.excludes(node_a, island_b)
    and @graph.excludes(node_a, node_b)
    and (island_a != island_b or not @options.has(island_a))
}

proof fn clash_is_mutual(bank: Bank, a: Int, b: Int) {
  claim is_clash(bank, a, b) == is_clash(bank, b, a)
}

proof fn clash_makes_rivals(bank: Bank, a: Size, b: Size) {
  require is_open_clash(bank, a, b)
  claim every x in 0..node_count(bank) {
    every y in 0..node_count(bank) {
      if spares(bank, x, a) and spares(bank, y, b) {
        are_rivals(bank, x, y) and are_rivals(bank, y, x)
      }
    }
  }
}

proof fn all_clashes_are_shown(bank: Bank, savings: Savings, undecided: [Int]) {
  require savings.graph.weights.size == node_count(bank)
  require every at in 0..bank.networks.size { not is_undecided(bank, at) or undecided.has(at) }
  require every i in 0..undecided.size {
    every j in 0..i { savings.shows(bank, undecided[i], undecided[j]) }
  }

  claim every a in 0..bank.networks.size {
    every b in 0..bank.networks.size { savings.shows(bank, a, b) }
  } by {
    clash_is_mutual(bank, a, b)
  }
}

proof fn more_rivals_show_more(bank: Bank, was: Savings, now: Savings) {
  require was.graph.weights.size == node_count(bank)
  require every x in 0..node_count(bank) {
    every y in 0..node_count(bank) { not was.graph.excludes(x, y) or now.graph.excludes(x, y) }
  }

  require every node in 0..node_count(bank) { not now.options.has(node) or was.options.has(node) }
  claim every a in 0..bank.networks.size {
    every b in 0..bank.networks.size { not was.shows(bank, a, b) or now.shows(bank, a, b) }
  }
}
