// The most that a choice can weigh, for the proofs of the search.
part of rivals

// A heaviest choice among the open nodes.
pub spec fn Graph.best_choice(self, open: BitSet) -> [Int] {
  opaque

  claim @can_choose(result, open)

  @best_of(range_list(0, @weights.size).filter(node => open.has(node)))
}

pub spec fn Graph.best_weight(self, open: BitSet) -> Int { @total_weight(@best_choice(open)) }

pub spec fn Graph.best_weights(self, parts: [BitSet]) -> Int {
  parts.sum(part => @best_weight(part))
}

// Tries the last candidate both ways.
spec fn Graph.best_of(self, candidates: [Int]) -> [Int] {
  decreases candidates.size
  claim every node in result { candidates.has(node) }
  claim @are_compatible(result)

  last = candidates.last() else return []
  rest = candidates[..candidates.size - 1]
  without = @best_of(rest)
  with_last = @best_of(rest.filter(node => not @excludes(last, node))) + [last]
  if @total_weight(with_last) > @total_weight(without) { with_last } else { without }
}

pub proof fn none_beats_best(graph: Graph, nodes: [Int], open: BitSet) {
  require graph.can_choose(nodes, open)
  claim graph.total_weight(nodes) <= graph.best_weight(open)

  all = range_list(0, graph.weights.size)
  prove every node in nodes { all[node] == node and all.has(node) }
  none_beats_best_of(graph, nodes, all.filter(node => open.has(node)))
  unfold graph.best_choice(open)
}

proof fn none_beats_best_of(graph: Graph, nodes: [Int], candidates: [Int]) {
  require graph.are_compatible(nodes)
  require every node in nodes { graph.has_node(node) and candidates.has(node) }
  decreases candidates.size
  claim graph.total_weight(nodes) <= graph.total_weight(graph.best_of(candidates))

  if candidates.last() is some(last) {
    rest = candidates[..candidates.size - 1]
    if nodes.find_where(node => node == last) is some(at) {
      sum_without(nodes, at, node => graph.weight(node))
      prove every node in nodes.without(at) { rest.has(node) }
      none_beats_best_of(
        graph,
        nodes.without(at),
        rest.filter(node => not graph.excludes(last, node)),
      )
    } else {
      none_beats_best_of(graph, nodes, rest)
    }
  }
}

// Any test splits a choice into two, whose weights add up to its own.
pub proof fn split_choice(graph: Graph, nodes: [Int], test_node: fn(Int) -> Bool) {
  spec passed = nodes.filter(test_node)
  spec others = nodes.filter(node => not test_node(node))

  require graph.are_compatible(nodes)

  claim graph.are_compatible(passed) and graph.are_compatible(others)
  claim graph.total_weight(nodes) == graph.total_weight(passed) + graph.total_weight(others)
}

pub proof fn subset_is_lighter(graph: Graph, nodes: [Int], more: [Int]) {
  require graph.are_compatible(nodes)
  require every node in nodes { graph.has_node(node) and more.has(node) }
  decreases more.size
  claim graph.total_weight(nodes) <= graph.total_weight(more)

  if more.last() is some(last) {
    rest = more[..more.size - 1]
    if nodes.find_where(node => node == last) is some(at) {
      subset_is_lighter(graph, nodes.without(at), rest)
    } else {
      subset_is_lighter(graph, nodes, rest)
    }
  }
}

// A choice weighs no more than the heaviest choices of the parts that hold its nodes.
pub proof fn parts_add_up(graph: Graph, nodes: [Int], parts: [BitSet]) {
  require graph.are_compatible(nodes)
  require every node in nodes { graph.has_node(node) and is_in_any(parts, node) }
  decreases parts.size
  claim graph.total_weight(nodes) <= graph.best_weights(parts)

  if parts.last() is some(last) {
    split_choice(graph, nodes, node => graph.has_node(node) and last.has(node))
    none_beats_best(graph, nodes.filter(node => graph.has_node(node) and last.has(node)), last)
    parts_add_up(
      graph,
      nodes.filter(node => not (graph.has_node(node) and last.has(node))),
      parts[..parts.size - 1],
    )
  }
}

// What's found in one part can join what was chosen before it, and rules out nothing in a later
// one.
pub proof fn next_part_fits(
  graph: Graph,
  whole: BitSet,
  parts: [BitSet],
  at: Size,
  chosen: [Int],
  found: [Int],
) {
  require at < parts.size and graph.are_all_apart(parts) and graph.is_within(parts[at], whole)
  require graph.can_choose(chosen, whole) and graph.can_choose(found, parts[at])
  require every later in at..parts.size { graph.leaves_open(chosen, parts[later]) }
  claim graph.can_choose(chosen + found, whole)
  claim graph.total_weight(chosen + found) == graph.total_weight(chosen) + graph.total_weight(found)
  claim every later in at + 1..parts.size { graph.leaves_open(chosen + found, parts[later]) }
}

// A part's heaviest choice is also a choice in the graph of just that part.
pub proof fn copy_loses_nothing(
  graph: Graph,
  part: BitSet,
  originals: [Int],
  small: Graph,
  all: BitSet,
) {
  require small.is_copy_of(graph, originals)
  require every node in 0..graph.weights.size { not part.has(node) or originals.has(node) }
  require every node in 0..small.weights.size { all.has(node) }
  claim graph.best_weight(part) <= small.best_weight(all)

  best = graph.best_choice(part)
  copied = best.map(node => position_of(originals, node))

  none_beats_best(small, copied, all)
}

spec fn position_of(nodes: [Int], node: Int) -> Int {
  claim if nodes.has(node) { 0 <= result < nodes.size and nodes[result] == node }

  nodes.find_where(each => each == node) else nodes.size
}

// A choice in the graph of one part is a choice in the whole graph, of the same weight.
pub proof fn copied_choice_maps_back(
  graph: Graph,
  part: BitSet,
  originals: [Int],
  small: Graph,
  copied: [Int],
  nodes: [Int],
) {
  require small.is_copy_of(graph, originals) and graph.are_among(originals, part)
  require small.are_compatible(copied) and nodes.size == copied.size
  require every i in 0..nodes.size {
    small.has_node(copied[i]) and nodes[i] == originals[copied[i]]
  }

  claim graph.can_choose(nodes, part)
  claim graph.total_weight(nodes) == small.total_weight(copied)
}
