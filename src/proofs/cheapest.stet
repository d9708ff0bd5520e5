// Why the heaviest choice of savings gives the cheapest plan.
//
// Every allowed plan makes a choice of savings, and costs the dearest plan's price less their
// weight. A plan that follows the heaviest choice makes all of that choice's savings.
part of savings

// The plan skips this island, or keeps this network though it isn't fixed.
spec fn saves(bank: Bank, decisions: [Decision], node: Int) -> Bool {
  at = node - bank.islands.size
  if at < 0 { return not has_work(bank, decisions, node) }
  at < decisions.size and decisions[at] is :keep and not is_fixed(bank, at)
}

spec fn saved_nodes(bank: Bank, decisions: [Decision]) -> [Int] {
  claim every node in result {
    0 <= node < node_count(bank) and saves(bank, decisions, node)
  }

  claim every j in 0..result.size {
    every i in 0..j { result[i] < result[j] }
  }

  range_list(0, node_count(bank)).filter(node => saves(bank, decisions, node))
}

// The price of visiting every island, and renumbering all that isn't fixed.
spec fn dearest_cost(bank: Bank) -> Int {
  range_list(0, bank.islands.size).sum(at => bank.islands[at].travel_cost)
    + bank.device_cost * range_list(0, bank.networks.size).sum(at => movable_devices(bank, at))
}

spec fn movable_devices(bank: Bank, at: Int) -> Int {
  if is_fixed(bank, at) { 0 } else { costs.devices_in(bank, at) }
}

// `keep` is the networks that these nodes leave unchanged.
spec fn is_spared_by(bank: Bank, keep: [Int], nodes: [Int]) -> Bool {
  every at in 0..bank.networks.size {
    keep.has(at) == (nodes.has(bank.networks[at].island) or nodes.has(bank.islands.size + at))
  }
}

proof fn heaviest_is_cheapest(
  bank: Bank,
  savings: Savings,
  nodes: [Int],
  keep: [Int],
  decisions: [Decision],
) {
  require savings.describes(bank) and savings.graph.can_choose(nodes, savings.options)
  require savings.graph.best_weight(savings.options) <= savings.graph.total_weight(nodes)
  require is_spared_by(bank, keep, nodes) and follows(bank, decisions, keep)
  claim costs_least(bank, decisions)

  all = range_list(0, node_count(bank))
  prove every node in nodes {
    all[node] == node and all.has(node) and saves(bank, decisions, node)
  }

  rivals.subset_is_lighter(savings.graph, nodes, saved_nodes(bank, decisions))
  cost_falls_by_savings(bank, savings.graph, decisions)
  prove every other: List<Decision> {
    if is_allowed(bank.networks, other) { total_cost(bank, decisions) <= total_cost(bank, other) }
  } by {
    plan_makes_a_choice(bank, savings, other)
    rivals.none_beats_best(savings.graph, saved_nodes(bank, other), savings.options)

    // The other plan saves no more, so it costs no less.
    cost_falls_by_savings(bank, savings.graph, other)
  }
}

proof fn plan_makes_a_choice(bank: Bank, savings: Savings, decisions: [Decision]) {
  require savings.invents_nothing(bank) and is_allowed(bank.networks, decisions)
  claim savings.graph.can_choose(saved_nodes(bank, decisions), savings.options)

  saved = saved_nodes(bank, decisions)
  prove every node in saved { not is_settled(bank, node) } by {
    saved_are_not_rivals(bank, decisions, node, node)
  }
}

proof fn saved_are_not_rivals(bank: Bank, decisions: [Decision], x: Int, y: Int) {
  require is_allowed(bank.networks, decisions)
    and saves(bank, decisions, x)
    and saves(bank, decisions, y)
  claim not is_settled(bank, x) and not are_rivals(bank, x, y)
}

proof fn cost_falls_by_savings(bank: Bank, graph: Graph, decisions: [Decision]) {
  require has_weights_of(graph, bank) and is_allowed(bank.networks, decisions)
  claim total_cost(bank, decisions)
    == dearest_cost(bank) - graph.total_weight(saved_nodes(bank, decisions))

  islands = range_list(0, bank.islands.size)
  networks = range_list(0, bank.networks.size)
  all = range_list(0, node_count(bank))
  saved_travel = islands.sum(node => saving(bank, graph, decisions, node))
  saved_effort = networks.sum(at => saving(bank, graph, decisions, bank.islands.size + at))
  kept_devices =
    networks.sum(at => if decisions[at] is :keep { movable_devices(bank, at) } else { 0 })

  filter_sum(all, node => saves(bank, decisions, node), node => graph.weight(node))
  prove graph.total_weight(saved_nodes(bank, decisions))
    == all.sum(node => saving(bank, graph, decisions, node))
  split_sum(bank.islands.size, bank.networks.size, node => saving(bank, graph, decisions, node))
  prove costs.travel_cost(bank, decisions) + saved_travel
    == islands.sum(at => bank.islands[at].travel_cost)
  prove costs.renumbered_devices(bank, decisions) + kept_devices
    == networks.sum(at => movable_devices(bank, at))
  sum_scaled(
    networks,
    bank.device_cost,
    at => if decisions[at] is :keep { movable_devices(bank, at) } else { 0 },
    at => saving(bank, graph, decisions, bank.islands.size + at),
  )
  prove saved_effort == bank.device_cost * kept_devices
}

spec fn saving(bank: Bank, graph: Graph, decisions: [Decision], node: Int) -> Int {
  if saves(bank, decisions, node) { graph.weight(node) } else { 0 }
}

proof fn split_sum(first: Size, more: Size, term: fn(Int) -> Int) {
  claim range_list(0, first + more).sum(term)
    == range_list(0, first).sum(term) + range_list(0, more).sum(at => term(first + at))
}

proof fn spared_networks_can_stay(bank: Bank, savings: Savings, nodes: [Int], keep: [Int]) {
  require savings.describes(bank) and savings.graph.can_choose(nodes, savings.options)
  require is_spared_by(bank, keep, nodes)
  claim plan.can_all_stay(bank.networks, keep)

  prove every at in 0..bank.networks.size {
    if keep.has(at) { not must_change(bank, at) }
  } by {
    prove not settles(bank, at, bank.networks[at].island)
      or not settles(bank, at, bank.islands.size + at)
  }

  prove every a in 0..bank.networks.size {
    every b in 0..bank.networks.size {
      if keep.has(a) and (keep.has(b) or is_fixed(bank, b)) and is_clash(bank, a, b) {
        is_fixed(bank, a) and is_fixed(bank, b)
      }
    }
  } by {
    clash_is_mutual(bank, a, b)
  }
}
