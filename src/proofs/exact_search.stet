// Why the search's shortcuts never lose the heaviest choice.
part of exact_search

// The heaviest choice either has the node or doesn't.
proof fn is_in_or_out(graph: Graph, node: Size, open: BitSet, compatible: BitSet, others: BitSet) {
  require graph.has_node(node)
  require every each in 0..graph.weights.size {
    compatible.has(each) == (open.has(each) and not graph.excludes(node, each))
      and others.has(each) == (open.has(each) and each != node)
  }

  claim graph.best_weight(open)
    <= max(graph.weight(node) + graph.best_weight(compatible), graph.best_weight(others))

  best = graph.best_choice(open)
  if best.find_where(each => each == node) is some(at) {
    rivals.none_beats_best(graph, best.without(at), compatible)
  } else {
    rivals.none_beats_best(graph, best, others)
  }
}

// A choice that has the rival can have the node in its place.
proof fn rival_is_not_needed(graph: Graph, node: Size, rival: Size, open: BitSet, left: BitSet) {
  require open.has(node) and node != rival and graph.excludes(node, rival)
  require graph.weight(rival) <= graph.weight(node)
  require every other in 0..graph.weights.size {
    if open.has(other) and graph.excludes(node, other) { graph.excludes(rival, other) }
  }

  require every other in 0..graph.weights.size {
    left.has(other) == (open.has(other) and other != rival)
  }

  claim graph.best_weight(open) <= graph.best_weight(left)

  best = graph.best_choice(open)
  if best.find_where(each => each == rival) is some(at) {
    rivals.none_beats_best(graph, best.with_item_at(at, node), left)
  } else {
    rivals.none_beats_best(graph, best, left)
  }
}

// A choice can have the node in place of all of its rivals, which are among `counted`.
proof fn heavy_node_is_best(graph: Graph, node: Size, counted: [Int], open: BitSet, left: BitSet) {
  require graph.has_node(node) and graph.total_weight(counted) <= graph.weight(node)
  require every other in 0..graph.weights.size {
    if open.has(other) and graph.excludes(node, other) { other == node or counted.has(other) }
  }

  require every other in 0..graph.weights.size {
    left.has(other) == (open.has(other) and not graph.excludes(node, other))
  }

  claim graph.best_weight(open) <= graph.weight(node) + graph.best_weight(left)

  best = graph.best_choice(open)
  if best.find_where(each => each == node) is some(at) {
    sum_without(best, at, each => graph.weight(each))
    rivals.none_beats_best(graph, best.without(at), left)
  } else {
    rivals.split_choice(graph, best, each => graph.excludes(node, each))
    rivals.subset_is_lighter(graph, best.filter(each => graph.excludes(node, each)), counted)
    rivals.none_beats_best(graph, best.filter(each => not graph.excludes(node, each)), left)
  }
}

spec fn uncovered_weight(nodes: [Int], uncovered: [Int], open: BitSet) -> Int {
  nodes.sum(node => left_to_cover(node, uncovered, open))
}

spec fn left_to_cover(node: Int, uncovered: [Int], open: BitSet) -> Int {
  if 0 <= node < uncovered.size and node < 1 << 56 and open.has(node) { uncovered[node] } else { 0 }
}

// Covering a share of one node takes at most that from a choice, and nothing if it lacks the node.
proof fn one_is_covered(
  graph: Graph,
  choice: [Int],
  member: Size,
  share: Int,
  was_uncovered: [Int],
  was_open: BitSet,
  uncovered: [Int],
  open: BitSet,
) {
  require graph.are_compatible(choice) and graph.has_node(member)
  require every node in choice {
    node == member
      or left_to_cover(node, was_uncovered, was_open) == left_to_cover(node, uncovered, open)
  }

  require left_to_cover(member, was_uncovered, was_open)
    <= left_to_cover(member, uncovered, open) + share
  claim uncovered_weight(choice, was_uncovered, was_open)
    <= uncovered_weight(choice, uncovered, open) + if choice.has(member) { share } else { 0 }
}
