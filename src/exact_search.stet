// Finds a graph's heaviest choice by branch and bound, unless it runs out of steps first.
import bitset { BitSet }
import ./rivals { Choice, Graph }

// Work is counted in steps and not in time, so that the same input always gives the same plan.
pub type Search { pub readonly steps_left: Int, pub readonly is_cut_short: Bool = false }

pub fn Search.new(steps: Int) -> Search { Search { steps_left: steps } }

// Returns the heaviest choice among `open`, or none if it doesn't outweigh `to_beat`. Once the
// search is cut short, a choice still outweighs `to_beat`, but a better one may have been missed.
pub fn Search.heaviest(edit self, graph: Graph, take open: BitSet, to_beat: Int) -> Choice? {
  if @steps_left <= 0 and not open.is_empty() {
    @is_cut_short = true
    return none
  }

  var choice = @simplify(graph, edit open)
  parts = graph.connected_parts(open)
  bounds = parts.map(part => @upper_bound(graph, part))
  var hoped_for = bounds.sum()
  if choice.weight + hoped_for <= to_beat { return none }

  for at, part in parts {
    hoped_for -= bounds[at]
    found = try @branch(graph, part, to_beat - choice.weight - hoped_for)
    for node in found.nodes { choice.add(graph, node) }
  }

  choice
}

// Tries the node that has the most rivals both ways.
fn Search.branch(edit self, graph: Graph, part: BitSet, to_beat: Int) -> Choice? {
  node = part.list().max_by(node => graph.excluded[node].count_shared(part))
    else panic("a connected part has a node")

  var compatible = copy part
  compatible.remove_all(graph.excluded[node])
  var with_node = @heaviest(graph, compatible, to_beat - graph.weights[node])
  if edit with_node is some(choice) { choice.add(graph, node) }

  var others = copy part
  others.remove(node)
  @heaviest(graph, others, with_node?.weight else to_beat) else with_node
}

// Removes from `open` the nodes that can be decided without trying both ways, and returns those of
// them that are chosen.
pub fn Search.simplify(edit self, graph: Graph, edit open: BitSet) -> Choice {
  var choice = Choice {}
  while @steps_left > 0 {
    before = open.count()
    for node in open.list() {
      if open.has(node) and @steps_left > 0 {
        @simplify_around(graph, node, edit open, edit choice)
      }
    }

    if open.count() == before { break }
  }

  choice
}

fn Search.simplify_around(
  edit self,
  graph: Graph,
  node: Size,
  edit open: BitSet,
  edit choice: Choice,
) {
  var near = graph.excluded_among(node, open), rival_weight = 0
  for rival in near.list() {
    @spend(graph)
    if rival == node { continue }

    // A rival that's worth no more, and rules out all that this node does, is never needed.
    if graph.weights[rival] <= graph.weights[node] and graph.excluded[rival].has_all(near) {
      open.remove(rival)
      near.remove(rival)
    } else {
      rival_weight += graph.weights[rival]
    }
  }

  if graph.weights[node] >= rival_weight {
    choice.add(graph, node)
    open.remove_all(near)
  }
}

// No choice weighs more than this. It spreads each node's weight over groups of mutual rivals, and
// a choice can only have one node from each group.
fn Search.upper_bound(edit self, graph: Graph, part: BitSet) -> Int {
  var uncovered = copy graph.weights, open = copy part, bound = 0
  for first in part.list().sorted_by(node => graph.excluded[node].count_shared(part)) {
    if not open.has(first) { continue }
    share = uncovered[first]
    bound += share

    var joinable = graph.excluded_among(first, open), next: Size? = first
    while next is some(member) {
      @spend(graph)
      uncovered[member] -= share
      if uncovered[member] <= 0 { open.remove(member) }
      joinable.retain_all(graph.excluded[member])
      joinable.remove(member)
      next = joinable.first_from(0)
    }
  }

  bound
}

// Pays for one operation on a set of nodes, which takes longer in a larger graph.
fn Search.spend(edit self, graph: Graph) { @steps_left -= 1 + graph.size() / 1024 }
