// A graph of options, each worth something, in which rivals can't both be chosen. Choosing well is
// the maximum-weight independent set problem.
part proofs/rivals

import bitset { BitSet }

// `excluded[node]` is what choosing that node rules out: its rivals, and the node itself.
pub type Graph { pub readonly weights: List<Int>, pub readonly excluded: List<BitSet> }
  where weights.size == excluded.size
  claim every weight in @weights { weight >= 0 }
  claim every node in 0..@excluded.size { @excluded[node].has(node) }
  claim every a in 0..@excluded.size {
    every b in 0..@excluded.size { @excluded[a].has(b) == @excluded[b].has(a) }
  }

pub spec fn Graph.has_node(self, node: Int) -> Bool { 0 <= node < @weights.size }

pub spec fn Graph.excludes(self, a: Int, b: Int) -> Bool {
  @has_node(a) and @has_node(b) and @excluded[a].has(b)
}

pub spec fn Graph.weight(self, node: Int) -> Int {
  if @has_node(node) { @weights[node] } else { 0 }
}

pub spec fn Graph.total_weight(self, nodes: [Int]) -> Int { nodes.sum(node => @weight(node)) }

pub spec fn Graph.are_among(self, nodes: [Int], open: BitSet) -> Bool {
  every node in nodes { @has_node(node) and open.has(node) }
}

// No two of the nodes are rivals, and none is there twice.
pub spec fn Graph.are_compatible(self, nodes: [Int]) -> Bool {
  every i in 0..nodes.size {
    every j in 0..nodes.size { i == j or not @excludes(nodes[i], nodes[j]) }
  }
}

pub spec fn Graph.can_choose(self, nodes: [Int], open: BitSet) -> Bool {
  @are_among(nodes, open) and @are_compatible(nodes)
}

// Nodes that aren't rivals, and their total weight.
pub data Choice { nodes: List<Size> = [], weight: Int = 0 }

pub spec fn Choice.is_valid(self, graph: Graph, open: BitSet) -> Bool {
  graph.can_choose(@nodes, open) and @weight == graph.total_weight(@nodes)
}

pub fn Choice.add(edit self, graph: Graph, node: Size) {
  @nodes.push(node)
  @weight += graph.weights[node]
}

pub fn Choice.add_all(edit self, more: Choice) {
  @nodes += more.nodes
  @weight += more.weight
}

// The total of the weights has to fit in an Int.
pub fn Graph.new(take weights: List<Int>) -> Graph {
  proved require every weight in weights { weight >= 0 }
  claim result.weights == weights
  claim every a in 0..weights.size {
    every b in 0..weights.size { result.excludes(a, b) == (a == b) }
  }

  excluded = List.filled_by(weights.size, node => BitSet.of([node]))
  Graph { weights, excluded }
}

pub fn Graph.size(self) -> Size { @weights.size }

// What both searches count for one operation on a set of nodes. A set has a bit for each node, so
// it takes longer in a larger graph, and counting that keeps a step's time about the same.
pub fn Graph.steps_per_set_operation(self) -> Int { 1 + @size() / 1024 }

pub fn Graph.add_rivals(edit self, a: Size, b: Size) {
  claim @weights == old @weights
  claim every x in 0..@weights.size {
    every y in 0..@weights.size {
      @excludes(x, y) == ((old self).excludes(x, y) or (x == a and y == b) or (x == b and y == a))
    }
  }

  @excluded[a].add(b)
  @excluded[b].add(a)
}

pub fn Graph.excluded_among(self, node: Size, among: BitSet) -> BitSet {
  claim @has_node(node)
  claim every other: Int {
    result.has(other) == (@excluded[node].has(other) and among.has(other))
  }

  var found = copy @excluded[node]
  found.retain_all(among)
  found
}

// Takes the heaviest node that still fits, until none does.
pub fn Graph.greedy_choice(self) -> Choice {
  @choose_in_order(@all_nodes().list().sorted_by(node => -@weights[node]))
}

// Takes each of the nodes that fits beside those before it.
pub fn Graph.choose_in_order(self, nodes: [Size]) -> Choice {
  claim @are_compatible(result.nodes) and result.weight == @total_weight(result.nodes)
  claim every node in result.nodes { @has_node(node) }

  var choice = Choice {}, open = @all_nodes()
  for node in nodes {
    invariant @are_compatible(choice.nodes) and choice.weight == @total_weight(choice.nodes)
    invariant @leaves_open(choice.nodes, open)

    if not open.has(node) { continue }
    choice.add(self, node)
    open.remove_all(@excluded[node])
  }

  choice
}

// None of the nodes rules out any that's open.
pub spec fn Graph.leaves_open(self, nodes: [Int], open: BitSet) -> Bool {
  every node in nodes {
    every other in 0..@weights.size { not (open.has(other) and @excludes(node, other)) }
  }
}

// Splits the nodes into sets that have no rivals in each other, with the smallest first.
pub fn Graph.connected_parts(self, among: BitSet) -> List<BitSet> {
  claim every part in result { @is_within(part, among) }
  claim every node in 0..@weights.size { not among.has(node) or is_in_any(result, node) }
  claim @are_all_apart(result)

  var parts = List<BitSet>(), unseen = copy among
  while unseen.first_from(0) is some(start) {
    invariant @is_within(unseen, among) and @are_all_apart(parts)
    invariant every done in parts { @is_within(done, among) and @are_apart(done, unseen) }
    invariant every each in 0..@weights.size {
      not among.has(each) or unseen.has(each) or is_in_any(parts, each)
    }

    parts.push(@remove_part(start, edit unseen))
  }

  parts.sort_by_int(part => part.count())
  parts
}

// Removes the nodes that are connected to `start`, and returns them.
fn Graph.remove_part(self, start: Size, edit unseen: BitSet) -> BitSet {
  proved require unseen.has(start)
  claim every each in 0..@weights.size {
    (old unseen).has(each) == (unseen.has(each) or result.has(each))
  }

  claim @are_apart(result, unseen)

  var part = BitSet.new(), to_visit: List<Size> = [start]
  unseen.remove(start)
  while to_visit.pop() is some(node) {
    invariant @are_apart(part, unseen)
    invariant every each in to_visit { not unseen.has(each) }
    invariant every each in 0..@weights.size {
      (old unseen).has(each) == (unseen.has(each) or part.has(each) or to_visit.has(each))
    }

    part.add(node)
    found = @excluded_among(node, unseen)
    unseen.remove_all(found)
    to_visit += found.list()
  }

  part
}

pub spec fn is_in_any(parts: [BitSet], node: Size) -> Bool {
  any part in parts { part.has(node) }
}

pub spec fn Graph.is_within(self, inner: BitSet, outer: BitSet) -> Bool {
  every node in 0..@weights.size { not inner.has(node) or outer.has(node) }
}

// The two sets share no node, and have no rivals in each other.
pub spec fn Graph.are_apart(self, first: BitSet, second: BitSet) -> Bool {
  every a in 0..@weights.size {
    every b in 0..@weights.size { not (first.has(a) and second.has(b) and @excludes(a, b)) }
  }
}

pub spec fn Graph.are_all_apart(self, parts: [BitSet]) -> Bool {
  every i in 0..parts.size {
    every j in 0..parts.size { i == j or @are_apart(parts[i], parts[j]) }
  }
}

// The graph of just these nodes, each numbered by its position among them.
pub fn Graph.restricted_to(self, part: BitSet) -> Graph {
  claim result.is_copy_of(self, part.list())

  nodes = part.list()
  prove every j in 0..nodes.size {
    every i in 0..j { nodes[i] < nodes[j] }
  }

  var positions = List<Size>.filled(@size(), 0)
  for position, node in nodes {
    invariant every i in 0..position { nodes[i] < positions.size and positions[nodes[i]] == i }

    positions[node] = position
  }

  excluded = nodes.map(node => as_positions(@excluded_among(node, part), positions))
  prove every node in 0..positions.size {
    if part.has(node) {
      positions[node] < nodes.size and nodes[positions[node]] == node
    }
  }

  prove every i in 0..nodes.size {
    every j in 0..nodes.size { excluded[i].has(j) == @excludes(nodes[i], nodes[j]) }
  }

  Graph { weights: nodes.map(node => @weights[node]), excluded }
}

fn as_positions(nodes: BitSet, positions: [Size]) -> BitSet {
  claim every node in 0..positions.size { not nodes.has(node) or result.has(positions[node]) }
  claim every position: Int {
    if result.has(position) {
      any node in 0..positions.size { nodes.has(node) and positions[node] == position }
    }
  }

  BitSet.of(nodes.list().map(node => positions[node]))
}

// Each node has the weight and the rivals of the one at that position in `originals`.
pub spec fn Graph.is_copy_of(self, whole: Graph, originals: [Int]) -> Bool {
  @weights.size == originals.size
    and (every i in 0..originals.size {
      whole.has_node(originals[i]) and @weight(i) == whole.weight(originals[i])
    })
    and every i in 0..originals.size {
      every j in 0..originals.size {
        @excludes(i, j) == whole.excludes(originals[i], originals[j])
      }
    }
}

pub fn Graph.all_nodes(self) -> BitSet {
  claim every node: Int { result.has(node) == @has_node(node) }

  BitSet.of(List<Size>.filled_by(@size(), node => node))
}
