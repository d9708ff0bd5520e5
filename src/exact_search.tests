import ./samples { has_no_rivals, heaviest_weight, random_graph }

test "the exact search finds the heaviest choice, and none that's heavier" (seed: u32) {
  graph = random_graph(seed, 20)
  heaviest = heaviest_weight(graph, 20)
  var search = Search(10_000_000)
  for to_beat in [-1, heaviest - 1] {
    choice = search.heaviest(graph, graph.all_nodes(), to_beat) else panic("there's a choice")
    expect choice.weight == heaviest and has_no_rivals(graph, choice.nodes)
    expect choice.nodes.sum(node => graph.weights[node]) == heaviest
  }

  expect search.heaviest(graph, graph.all_nodes(), heaviest) is none and not search.is_cut_short
}

test "a search that misses the heaviest choice says that it was cut short" (seed: u32, steps: u8) {
  graph = random_graph(seed, 16)
  var search = Search(Int(steps) * 4)
  found = search.heaviest(graph, graph.all_nodes(), -1)
  if found is some(choice) { expect has_no_rivals(graph, choice.nodes) }
  expect search.is_cut_short or found?.weight == heaviest_weight(graph, 16)
}
