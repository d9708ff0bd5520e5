// Improves a choice by simulated annealing. The exact search starts from its answer, and in a graph
// that's too hard for that search, this one does most of the saving.
import bitset { BitSet }
import random
import ./rivals { Choice, Graph }

// As a share of a chosen node's average weight. On generated banks, 0.05 and 0.15 did worse.
const first_temperature = 0.4

type Walk {
  chosen: BitSet,
  weight: Int = 0,
  blockers: List<Int>,  // For each node, how many chosen nodes rule it out.
  steps: Int = 0,
}

// Returns a choice that weighs at least as much as `start`.
pub fn improve(graph: Graph, start: Choice, steps: Int) -> Choice {
  var walk = Walk { chosen: BitSet.new(), blockers: List.filled(graph.size(), 0) }
  for node in start.nodes { walk.add(graph, node) }

  // The seed is fixed, so that the same input always gives the same plan.
  var rng = random.new(1), best = copy start
  moves = 20 * graph.size() * graph.size()  // A small graph doesn't need all of its steps.
  typical_weight = F64(start.weight) / F64(max(start.nodes.size, 1))
  for move in 0..moves {
    if walk.steps >= steps { break }
    progress = max(F64(move) / F64(moves), F64(walk.steps) / F64(steps))
    temperature = first_temperature * typical_weight * (1.0 - progress)
    walk.try_node(graph, rng.below(graph.size()), -temperature * (1.0 - rng.float()).ln())
    if walk.weight > best.weight {
      best = Choice { nodes: walk.chosen.list(), weight: walk.weight }
    }
  }

  best
}

// Chooses `node` in place of its rivals, and fills the room that they leave. It's undone if it
// loses more than `allowed_loss`.
fn Walk.try_node(edit self, graph: Graph, node: Size, allowed_loss: F64) {
  @steps += graph.steps_per_set_operation()
  if @chosen.has(node) { return }

  before = @weight
  evicted = graph.excluded_among(node, @chosen).list()
  @add(graph, node)
  var freed = List<Size>()
  for rival in evicted { freed += @remove(graph, rival) }

  var added: List<Size> = [node]
  for other in freed.sorted_by(other => -graph.weights[other]) {
    if @blockers[other] > 0 { continue }
    @add(graph, other)
    added.push(other)
  }

  if F64(before - @weight) > allowed_loss {
    for other in added { _ = @remove(graph, other) }
    for rival in evicted { @add(graph, rival) }
  }
}

fn Walk.add(edit self, graph: Graph, node: Size) {
  @chosen.add(node)
  @weight += graph.weights[node]
  for other in graph.excluded[node].iter() {
    @blockers[other] += 1
    @steps += 1
  }
}

// Returns the nodes that nothing rules out any more.
fn Walk.remove(edit self, graph: Graph, node: Size) -> List<Size> {
  @chosen.remove(node)
  @weight -= graph.weights[node]
  var freed = List<Size>()
  for other in graph.excluded[node].iter() {
    @blockers[other] -= 1
    @steps += 1
    if @blockers[other] == 0 { freed.push(other) }
  }

  freed
}
