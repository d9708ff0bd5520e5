// Proposes which networks to keep, by looking for the most that can be saved.
//
// Start from renumbering everything. Keeping a network saves its devices' effort, and skipping an
// island saves its trip. Each of those is a node in one graph. Two networks are rivals if they
// clash, and skipping an island has all the rivals of the networks on it. The heaviest choice of
// nodes with no rivals among them is then the cheapest plan.
part proofs/savings, proofs/cheapest

import bitset { BitSet }
import ./bank { Bank, clash }
import ./costs { costs_least, has_work, total_cost }
import ./plan { Decision, is_allowed }
import ./rivals { Graph }
import ./solver { Solution }

// `options` is the nodes that may be chosen. The islands are numbered first, and then the networks.
data Savings { graph: Graph, options: BitSet }

pub data Proposal { keep: List<Size>, is_cheapest: Bool }

pub fn propose(bank: Bank, steps: Size) -> Proposal {
  require bank.has_countable_costs()
  claim plan.can_all_stay(bank.networks, result.keep)
  claim every decisions: List<Decision> {
    if result.is_cheapest and follows(bank, decisions, result.keep) { costs_least(bank, decisions) }
  }

  savings = savings_of(bank)
  Solution { nodes, is_heaviest } = solver.solve(savings.graph, copy savings.options, steps)
  chosen = BitSet.of(nodes)
  var keep = List<Size>()
  for at, network in bank.networks {
    invariant every i in 0..bank.networks.size {
      keep.has(i)
        == (i < at and (nodes.has(bank.networks[i].island) or nodes.has(bank.islands.size + i)))
    }

    if chosen.has(network.island) or chosen.has(network_node(bank, at)) { keep.push(at) }
  }

  proof spared_networks_can_stay(bank, savings, nodes, keep)
  prove every decisions: List<Decision> {
    if is_heaviest and follows(bank, decisions, keep) { costs_least(bank, decisions) }
  } by {
    heaviest_is_cheapest(bank, savings, nodes, keep, decisions)
  }

  Proposal { keep, is_cheapest: is_heaviest }
}

// The plan is allowed, and keeps at least these networks.
pub spec fn follows(bank: Bank, decisions: [Decision], keep: [Int]) -> Bool {
  is_allowed(bank.networks, decisions)
    and every at in 0..decisions.size { not keep.has(at) or decisions[at] is :keep }
}

fn network_node(bank: Bank, at: Size) -> Size { bank.islands.size + at }

fn savings_of(bank: Bank) -> Savings {
  claim result.describes(bank)

  trips: List<Int> = bank.islands.map(island => Int(island.travel_cost))
  graph = Graph(trips + bank.networks.map(network => network.devices * bank.device_cost))
  var options = graph.all_nodes()
  undecided = remove_settled(bank, edit options)

  var savings = Savings { graph, options }
  for count, a in undecided {
    invariant savings.invents_nothing(bank)

    for done, b in undecided[..count] {
      invariant every i in 0..count {
        every j in 0..i { savings.shows(bank, undecided[i], undecided[j]) }
      }

      invariant every j in 0..done { savings.shows(bank, a, undecided[j]) }

      if clash(bank.networks[a], bank.networks[b]) { savings.add_clash(bank, a, b) }
    }
  }

  proof all_clashes_are_shown(bank, savings, undecided)
  savings
}

// A fixed network leaves no choice, for itself or for one that clashes with it. This removes their
// nodes, and returns the other networks.
fn remove_settled(bank: Bank, edit options: BitSet) -> List<Size> {
  claim every node in 0..node_count(bank) {
    options.has(node) == ((old options).has(node) and not is_settled(bank, node))
  }

  claim every at in result { is_undecided(bank, at) }
  claim every at in 0..bank.networks.size { not is_undecided(bank, at) or result.has(at) }
  claim every j in 0..result.size {
    every i in 0..j { result[i] < result[j] }
  }

  fixed = bank.networks.filter(network => network.is_fixed)
  var undecided = List<Size>()
  for at, network in bank.networks {
    invariant every node in 0..node_count(bank) {
      options.has(node)
        == ((old options).has(node) and not any i in 0..at { settles(bank, i, node) })
    }

    invariant every i in undecided { i < at and is_undecided(bank, i) }

    if network.is_fixed {
      options.remove(network_node(bank, at))
    } else if fixed.any(other => clash(network, other)) {
      options.remove(network_node(bank, at))
      options.remove(network.island)
    } else {
      undecided.push(at)
    }
  }

  undecided
}

fn Savings.add_clash(edit self, bank: Bank, a: Size, b: Size) {
  proved require @invents_nothing(bank) and is_open_clash(bank, a, b)
  claim @invents_nothing(bank) and @shows(bank, a, b)
  claim every i in 0..bank.networks.size {
    every j in 0..bank.networks.size { not (old self).shows(bank, i, j) or @shows(bank, i, j) }
  }

  proof clash_makes_rivals(bank, a, b)
  island_a = bank.networks[a].island
  island_b = bank.networks[b].island
  @graph.add_rivals(island_a, island_b)
  @graph.add_rivals(island_a, network_node(bank, b))
  @graph.add_rivals(network_node(bank, a), island_b)
  @graph.add_rivals(network_node(bank, a), network_node(bank, b))

  // A clash within an island takes a trip, whichever network changes.
  if island_a == island_b { @options.remove(island_a) }
  proof more_rivals_show_more(bank, old self, self)
}
