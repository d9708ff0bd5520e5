import ./samples { has_no_rivals, heaviest_weight, random_graph }

test "the local search gives a true choice, and no lighter than its start" (seed: u32, steps: u16) {
  graph = random_graph(seed, 30)
  start = graph.greedy_choice()
  found = improve(graph, start, steps)
  expect has_no_rivals(graph, found.nodes) and found.weight >= start.weight
  expect found.weight == found.nodes.sum(node => graph.weights[node])
}

test "the local search finds the heaviest choice in small graphs where the greedy one doesn't" {
  var greedy_misses = 0
  for seed in 0..20 {
    graph = random_graph(seed, 20)
    heaviest = heaviest_weight(graph, 20)
    if graph.greedy_choice().weight < heaviest { greedy_misses += 1 }
    expect improve(graph, graph.greedy_choice(), 1_000_000).weight == heaviest
  }

  expect greedy_misses >= 5
}
