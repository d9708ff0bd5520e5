import ./samples { has_no_rivals, heaviest_weight, random_graph }

test "the parts' choices add up to the heaviest among the open nodes" (seed: u32) {
  graph = random_graph(seed, 22)
  var open = graph.all_nodes()
  for node in 18..22 { open.remove(node) }

  solution = solve(graph, open, 10_000_000)
  nodes = solution.nodes
  expect solution.is_heaviest and has_no_rivals(graph, nodes) and open.has_all(BitSet.of(nodes))
  expect nodes.sum(node => graph.weights[node]) == heaviest_weight(graph, 18)
}
