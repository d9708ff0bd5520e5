// Proposes which networks to keep, by looking for the most that can be saved.
//
// Start from renumbering everything. Keeping a network saves its devices' effort, and skipping an
// island saves its trip. Each of those is a node in one graph. Two networks are rivals if they
// clash, and skipping an island has all the rivals of the networks on it. The heaviest choice of
// nodes with no rivals among them is then the cheapest plan.
import bitset { BitSet }
import ./bank { Bank, clash }
import ./rivals { Graph }
import ./solver { Solution }

// `options` is the nodes that may be chosen. The islands are numbered first, and then the networks.
data Savings { graph: Graph, options: BitSet }

pub data Proposal { keep: List<Size>, is_cheapest: Bool }

pub fn propose(bank: Bank, steps: Size) -> Proposal {
  require bank.has_countable_costs()

  Savings { graph, options } = savings_of(bank)
  Solution { nodes, is_heaviest } = solver.solve(graph, options, steps)
  chosen = BitSet.of(nodes)
  var keep = List<Size>()
  for at, network in bank.networks {
    if chosen.has(network.island) or chosen.has(network_node(bank, at)) { keep.push(at) }
  }

  Proposal { keep, is_cheapest: is_heaviest }
}

fn network_node(bank: Bank, at: Size) -> Size { bank.islands.size + at }

fn savings_of(bank: Bank) -> Savings {
  trips: List<Int> = bank.islands.map(island => Int(island.travel_cost))
  var graph = Graph(trips + bank.networks.map(network => network.devices * bank.device_cost))
  var options = graph.all_nodes()

  // A fixed network leaves no choice, for itself or for one that clashes with it.
  fixed = bank.networks.filter(network => network.is_fixed)
  var undecided = List<Size>()
  for at, network in bank.networks {
    if network.is_fixed {
      options.remove(network_node(bank, at))
    } else if fixed.any(other => clash(network, other)) {
      options.remove(network_node(bank, at))
      options.remove(network.island)
    } else {
      undecided.push(at)
    }
  }

  for count, a in undecided {
    for b in undecided[..count] {
      if not clash(bank.networks[a], bank.networks[b]) { continue }
      island_a = bank.networks[a].island
      island_b = bank.networks[b].island
      for node_a in [island_a, network_node(bank, a)] {
        for node_b in [island_b, network_node(bank, b)] { graph.add_rivals(node_a, node_b) }
      }

      // A clash within an island takes a trip, whichever network changes.
      if island_a == island_b { options.remove(island_a) }
    }
  }

  Savings { graph, options }
}
