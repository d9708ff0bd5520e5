import ./samples { has_no_rivals, heaviest_weight, random_graph }

test "the parts' choices add up to the heaviest among the open nodes" (seed: u32) {
  graph = random_graph(seed, 22)
  var open = graph.all_nodes()
  for node in 18..22 { open.remove(node) }

  solution = solve(graph, open, 10_000_000)
  nodes = solution.nodes
  expect solution.is_heaviest and has_no_rivals(graph, nodes) and open.has_all(BitSet.of(nodes))
  expect nodes.sum(node => graph.weights[node]) == heaviest_weight(graph, 18)
}

test "a graph that's too hard for the exact search still gets more than the greedy choice" {
  graph = random_graph(each(0..5), 300)
  solution = solve(graph, graph.all_nodes(), 300_000)
  expect not solution.is_heaviest
  expect solution.nodes.sum(node => graph.weights[node]) > graph.greedy_choice().weight
}

fn side_by_side(parts: [Graph]) -> Graph {
  var whole = Graph(parts.flat_map(part => part.weights)), offset = 0
  for part in parts {
    for a, excluded in part.excluded {
      for b in excluded.list() { whole.add_rivals(offset + a, offset + b) }
    }

    offset += part.size()
  }

  whole
}

test "a part that's too hard doesn't use up the small ones' steps" {
  small_parts = List.filled_by(10, seed => random_graph(seed, 20))
  graph = side_by_side([random_graph(1, 300)] + small_parts)
  solution = solve(graph, graph.all_nodes(), 200_000)
  expect not solution.is_heaviest
  expect solution.nodes.filter(node => node >= 300).sum(node => graph.weights[node])
    == small_parts.sum(part => heaviest_weight(part, 20))
  expect graph.connected_parts(graph.all_nodes()).map(part => part.count()).is_sorted()
}
