// Chooses as heavy a set of nodes as it can find within a number of steps. The local search and the
// exact one each get that many.
import bitset { BitSet }
import ./exact_search { Search }
import ./local_search
import ./rivals { Graph }

pub data Solution { nodes: BitSet, is_heaviest: Bool }

pub fn solve(graph: Graph, take open: BitSet, steps: Size) -> Solution {
  var search = Search(steps)
  var nodes = BitSet.of(search.simplify(graph, edit open).nodes)

  // The small parts come first, so that one that's too hard can't use up their steps.
  for part in graph.connected_parts(open) {
    small = graph.restricted_to(part)
    share = steps / open.count() * small.size()
    guess = local_search.improve(small, small.greedy_choice(), share)
    best = search.heaviest(small, small.all_nodes(), guess.weight) else guess

    original = part.list()
    for node in best.nodes { nodes.add(original[node]) }
  }

  Solution { nodes, is_heaviest: not search.is_cut_short }
}
