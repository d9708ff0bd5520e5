// Chooses as heavy a set of nodes as it can find within a number of steps. The local search and the
// exact one each get that many.
import bitset { BitSet }
import ./exact_search { Search }
import ./local_search
import ./rivals { Graph }

pub data Solution { nodes: List<Size>, is_heaviest: Bool }

pub fn solve(graph: Graph, take open: BitSet, steps: Size) -> Solution {
  claim graph.can_choose(result.nodes, old open)
  claim if result.is_heaviest {
    graph.best_weight(old open) <= graph.total_weight(result.nodes)
  }

  spec whole = open
  var search = Search(steps)
  var nodes = search.simplify(graph, edit open).nodes

  // The small parts come first, so that one that's too hard can't use up their steps.
  parts = graph.connected_parts(open)
  proof rivals.parts_add_up(graph, graph.best_choice(open), parts)
  for at, part in parts {
    // The nodes so far are a valid choice, and rule out nothing in the parts to come.
    invariant graph.can_choose(nodes, whole)
    invariant every later in at..parts.size { graph.leaves_open(nodes, parts[later]) }
    invariant search.is_cut_short
      or graph.best_weight(whole) <= graph.total_weight(nodes) + graph.best_weights(parts[at..])

    found = solve_part(graph, part, edit search, steps / open.count() * part.count())

    // The parts have no rivals in each other, so their choices can be joined.
    proof rivals.next_part_fits(graph, whole, parts, at, nodes, found)
    nodes += found
  }

  Solution { nodes, is_heaviest: not search.is_cut_short }
}

fn solve_part(graph: Graph, part: BitSet, edit search: Search, local_steps: Int) -> List<Size> {
  claim graph.can_choose(result, part)
  claim search.is_cut_short or graph.best_weight(part) <= graph.total_weight(result)
  claim if old search.is_cut_short { search.is_cut_short }

  small = graph.restricted_to(part)
  originals = part.list()
  all = small.all_nodes()
  proof rivals.copy_loses_nothing(graph, part, originals, small, all)

  // The local search isn't proved, so its nodes are chosen and weighed again.
  proposed = local_search.improve(small, small.greedy_choice(), local_steps)
  guess = small.choose_in_order(proposed.nodes)
  best = search.heaviest(small, all, guess.weight) else guess

  nodes = best.nodes.map(node => originals[node])
  proof rivals.copied_choice_maps_back(graph, part, originals, small, best.nodes, nodes)
  nodes
}
