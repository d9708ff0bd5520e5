// Finds a graph's heaviest choice by branch and bound, unless it runs out of steps first.
part proofs/exact_search

import bitset { BitSet }
import ./rivals { Choice, Graph }

// Work is counted in steps and not in time, so that the same input always gives the same plan.
pub type Search { pub readonly steps_left: Int, pub readonly is_cut_short: Bool = false }

pub fn Search.new(steps: Int) -> Search { Search { steps_left: steps } }

// Returns the heaviest choice among `open`, or none if it doesn't outweigh `to_beat`. Once the
// search is cut short, a choice still outweighs `to_beat`, but a better one may have been missed.
pub fn Search.heaviest(edit self, graph: Graph, take open: BitSet, to_beat: Int) -> Choice? {
  claim if result is some(best) { best.is_valid(graph, old open) and best.weight > to_beat }
  claim @is_cut_short or graph.best_weight(old open) <= (result?.weight else to_beat)
  claim if old @is_cut_short { @is_cut_short }

  if @steps_left <= 0 and not open.is_empty() {
    @is_cut_short = true
    return none
  }

  spec whole = open
  var choice = @simplify(graph, edit open)
  parts = graph.connected_parts(open)
  bounds = @upper_bounds(graph, parts)
  proof rivals.parts_add_up(graph, graph.best_choice(open), parts)
  var hoped_for = bounds.sum()
  prove graph.best_weights(parts[0..]) <= bounds[0..].sum()
  if choice.weight + hoped_for <= to_beat { return none }

  for at, part in parts {
    invariant hoped_for == bounds[at..].sum() and choice.weight + hoped_for > to_beat
    invariant @is_cut_short
      or graph.best_weight(whole) <= choice.weight + graph.best_weights(parts[at..])

    hoped_for -= bounds[at]
    prove graph.best_weights(parts[at + 1..]) <= bounds[at + 1..].sum()
    found = try @branch(graph, part, to_beat - choice.weight - hoped_for)
    proof rivals.next_part_fits(graph, whole, parts, at, choice.nodes, found.nodes)
    choice.add_all(found)
  }

  choice
}

// Tries the node that has the most rivals both ways.
fn Search.branch(edit self, graph: Graph, part: BitSet, to_beat: Int) -> Choice? {
  claim if result is some(best) { best.is_valid(graph, part) and best.weight > to_beat }
  claim @is_cut_short or graph.best_weight(part) <= (result?.weight else to_beat)
  claim if old @is_cut_short { @is_cut_short }

  node = part.list().max_by(node => graph.excluded[node].count_shared(part))
    else panic("a connected part has a node")

  var compatible = copy part
  compatible.remove_all(graph.excluded[node])
  spec beside_node = compatible
  var with_node = @heaviest(graph, compatible, to_beat - graph.weights[node])
  if edit with_node is some(choice) { choice.add(graph, node) }

  var others = copy part
  others.remove(node)
  proof is_in_or_out(graph, node, part, beside_node, others)
  @heaviest(graph, others, with_node?.weight else to_beat) else with_node
}

// Removes from `open` the nodes that can be decided without trying both ways, and returns those of
// them that are chosen.
pub fn Search.simplify(edit self, graph: Graph, edit open: BitSet) -> Choice {
  claim loses_nothing(graph, old open, result, open)

  var choice = Choice {}
  while @steps_left > 0 {
    invariant loses_nothing(graph, old open, choice, open)

    before = open.count()
    for node in open.list() {
      if open.has(node) and @steps_left > 0 {
        if @simplify_around(graph, node, edit open) { choice.add(graph, node) }
      }
    }

    if open.count() == before { break }
  }

  choice
}

// The choice and some of the nodes that are `left` make a heaviest choice among `whole`.
pub spec fn loses_nothing(graph: Graph, whole: BitSet, choice: Choice, left: BitSet) -> Bool {
  choice.is_valid(graph, whole)
    and graph.is_within(left, whole)
    and graph.leaves_open(choice.nodes, left)
    and graph.best_weight(whole) <= choice.weight + graph.best_weight(left)
}

// Returns true if the node is chosen.
fn Search.simplify_around(edit self, graph: Graph, node: Size, edit open: BitSet) -> Bool {
  proved require open.has(node)
  claim graph.has_node(node) and graph.is_within(open, old open)
  claim if result {
    every other in 0..graph.weights.size { not (open.has(other) and graph.excludes(node, other)) }
  }

  claim graph.best_weight(old open)
    <= graph.best_weight(open) + if result { graph.weight(node) } else { 0 }

  var near = graph.excluded_among(node, open), rival_weight = 0
  spec var counted = List<Int>()
  listed = near.list()
  for at, rival in listed {
    invariant every other in 0..graph.weights.size {
      near.has(other) == (open.has(other) and graph.excludes(node, other))
    }

    invariant every other in 0..graph.weights.size {
      if near.has(other) and other != node { counted.has(other) or listed[at..].has(other) }
    }

    invariant rival_weight == graph.total_weight(counted)

    @spend(graph)
    if rival == node { continue }

    // A rival that's worth no more, and rules out all that this node does, is never needed.
    if graph.weights[rival] <= graph.weights[node] and graph.excluded[rival].has_all(near) {
      spec with_rival = open
      open.remove(rival)
      near.remove(rival)
      proof rival_is_not_needed(graph, node, rival, with_rival, open)
    } else {
      rival_weight += graph.weights[rival]
      spec counted = counted + [rival]
    }
  }

  if graph.weights[node] < rival_weight { return false }
  spec with_near = open
  open.remove_all(near)
  proof heavy_node_is_best(graph, node, counted, with_near, open)
  true
}

fn Search.upper_bounds(edit self, graph: Graph, parts: [BitSet]) -> List<Int> {
  claim result.size == parts.size
  claim every at in 0..=parts.size { graph.best_weights(parts[at..]) <= result[at..].sum() }

  parts.map(part => @upper_bound(graph, part))
}

// No choice weighs more than this. It spreads each node's weight over groups of mutual rivals, and
// a choice can only have one node from each group.
fn Search.upper_bound(edit self, graph: Graph, part: BitSet) -> Int {
  claim graph.best_weight(part) <= result

  spec best = graph.best_choice(part)
  var uncovered = copy graph.weights, open = copy part, bound = 0
  order = part.list().sorted_by(node => graph.excluded[node].count_shared(part))
  for at, first in order {
    invariant every each in 0..uncovered.size {
      if open.has(each) { uncovered[each] >= 0 and order[at..].has(each) }
    }

    invariant graph.best_weight(part) <= bound + uncovered_weight(best, uncovered, open)

    if not open.has(first) { continue }
    bound += @cover_group(graph, first, edit uncovered, edit open, proof_only(best))
  }

  prove every node in best { not open.has(node) }
  bound
}

// Finds a group of mutual rivals around `first`, and covers as much of each one's weight as `first`
// had left. It returns that share. `choice` is any choice, for the claim to speak of.
fn Search.cover_group(
  edit self,
  graph: Graph,
  first: Size,
  edit uncovered: List<Int>,
  edit open: BitSet,
  choice: ProofOnly<List<Int>>,
) -> Int {
  proved require open.has(first) and uncovered.size == graph.weights.size
  proved require every each in 0..uncovered.size {
    if open.has(each) { uncovered[each] >= 0 }
  }

  proved require graph.are_compatible(choice)
  claim uncovered.size == graph.weights.size and not open.has(first)
  claim every each in 0..uncovered.size {
    if open.has(each) { uncovered[each] >= 0 and (old open).has(each) }
  }

  claim uncovered_weight(choice, old uncovered, old open)
    <= result + uncovered_weight(choice, uncovered, open)

  share = uncovered[first]
  var joinable = graph.excluded_among(first, open), next: Size? = first
  spec var has_chosen_member = false
  while next is some(member) {
    invariant if next is some(each) { joinable.has(each) }
    invariant if open.has(first) { next == first and uncovered[first] == share }
    invariant if has_chosen_member {
      every each in choice { not (graph.has_node(each) and joinable.has(each)) }
    }

    invariant uncovered_weight(choice, old uncovered, old open)
      <= uncovered_weight(choice, uncovered, open) + if has_chosen_member { share } else { 0 }

    spec was_uncovered = uncovered
    spec was_open = open
    @spend(graph)
    uncovered[member] -= share
    if uncovered[member] <= 0 { open.remove(member) }
    proof one_is_covered(graph, choice, member, share, was_uncovered, was_open, uncovered, open)
    spec has_chosen_member = has_chosen_member or choice.has(member)
    joinable.retain_all(graph.excluded[member])
    joinable.remove(member)
    next = joinable.first_from(0)
  }

  share
}

fn Search.spend(edit self, graph: Graph) { @steps_left -= graph.steps_per_set_operation() }
