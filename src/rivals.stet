// A graph of options, each worth something, in which rivals can't both be chosen. Choosing well is
// the maximum-weight independent set problem.
import bitset { BitSet }

// `excluded[node]` is what choosing that node rules out: its rivals, and the node itself.
pub type Graph { pub readonly weights: List<Int>, pub readonly excluded: List<BitSet> }
  where weights.size == excluded.size

// Nodes that aren't rivals, and their total weight.
pub data Choice { nodes: List<Size> = [], weight: Int = 0 }

pub fn Choice.add(edit self, graph: Graph, node: Size) {
  @nodes.push(node)
  @weight += graph.weights[node]
}

// No weight may be negative, and their total has to fit in an Int.
pub fn Graph.new(take weights: List<Int>) -> Graph {
  excluded = List.filled_by(weights.size, node => BitSet.of([node]))
  Graph { weights, excluded }
}

pub fn Graph.size(self) -> Size { @weights.size }

pub fn Graph.add_rivals(edit self, a: Size, b: Size) {
  @excluded[a].add(b)
  @excluded[b].add(a)
}

pub fn Graph.excluded_among(self, node: Size, among: BitSet) -> BitSet {
  var found = copy @excluded[node]
  found.retain_all(among)
  found
}

// Takes the heaviest node that still fits, until none does.
pub fn Graph.greedy_choice(self, among: BitSet) -> Choice {
  var choice = Choice {}, open = copy among
  for node in among.list().sorted_by(node => -@weights[node]) {
    if not open.has(node) { continue }
    choice.add(self, node)
    open.remove_all(@excluded[node])
  }

  choice
}
