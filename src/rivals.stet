// A graph of options, each worth something, in which rivals can't both be chosen. Choosing well is
// the maximum-weight independent set problem.
import bitset { BitSet }

// `excluded[node]` is what choosing that node rules out: its rivals, and the node itself.
pub type Graph { pub readonly weights: List<Int>, pub readonly excluded: List<BitSet> }
  where weights.size == excluded.size

// Nodes that aren't rivals, and their total weight.
pub data Choice { nodes: List<Size> = [], weight: Int = 0 }

pub fn Choice.add(edit self, graph: Graph, node: Size) {
  @nodes.push(node)
  @weight += graph.weights[node]
}

// No weight may be negative, and their total has to fit in an Int.
pub fn Graph.new(take weights: List<Int>) -> Graph {
  excluded = List.filled_by(weights.size, node => BitSet.of([node]))
  Graph { weights, excluded }
}

pub fn Graph.size(self) -> Size { @weights.size }

pub fn Graph.add_rivals(edit self, a: Size, b: Size) {
  @excluded[a].add(b)
  @excluded[b].add(a)
}

pub fn Graph.excluded_among(self, node: Size, among: BitSet) -> BitSet {
  var found = copy @excluded[node]
  found.retain_all(among)
  found
}

// Takes the heaviest node that still fits, until none does.
pub fn Graph.greedy_choice(self) -> Choice {
  var choice = Choice {}, open = @all_nodes()
  for node in open.list().sorted_by(node => -@weights[node]) {
    if not open.has(node) { continue }
    choice.add(self, node)
    open.remove_all(@excluded[node])
  }

  choice
}

// Splits the nodes into sets that have no rivals in each other, with the smallest first.
pub fn Graph.connected_parts(self, among: BitSet) -> List<BitSet> {
  var parts = List<BitSet>(), unseen = copy among
  while unseen.first_from(0) is some(start) {
    var part = BitSet.new(), to_visit: List<Size> = [start]
    unseen.remove(start)
    while to_visit.pop() is some(node) {
      part.add(node)
      found = @excluded_among(node, unseen)
      unseen.remove_all(found)
      to_visit += found.list()
    }

    parts.push(part)
  }

  parts.sort_by_int(part => part.count())
  parts
}

// The graph of just these nodes, each numbered by its position among them.
pub fn Graph.restricted_to(self, part: BitSet) -> Graph {
  nodes = part.list()
  var positions = List<Size>.filled(@size(), 0)
  for position, node in nodes { positions[node] = position }

  Graph {
    weights: nodes.map(node => @weights[node]),
    excluded: nodes.map(node => {
      BitSet.of(@excluded_among(node, part).list().map(other => positions[other]))
    }),
  }
}

pub fn Graph.all_nodes(self) -> BitSet { BitSet.of(List<Size>.filled_by(@size(), node => node)) }
