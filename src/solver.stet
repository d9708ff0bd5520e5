// Chooses as heavy a set of nodes as it can find within a number of steps.
import bitset { BitSet }
import ./exact_search { Search }
import ./rivals { Graph }

pub data Solution { nodes: BitSet, is_heaviest: Bool }

pub fn solve(graph: Graph, take open: BitSet, steps: Size) -> Solution {
  var search = Search(steps)
  var nodes = BitSet.of(search.simplify(graph, edit open).nodes)

  // The small parts come first, so that one that's too hard can't use up their steps.
  for part in graph.connected_parts(open) {
    small = graph.restricted_to(part)
    guess = small.greedy_choice()
    best = search.heaviest(small, small.all_nodes(), guess.weight) else guess

    original = part.list()
    for node in best.nodes { nodes.add(original[node]) }
  }

  Solution { nodes, is_heaviest: not search.is_cut_short }
}
