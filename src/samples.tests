// Small banks, graphs and names for the tests.
import random
import unicode
import ./bank { Bank, Island, Network, Rupiah, Span }
import ./lookalikes { Lookalike }
import ./plan { Decision }
import ./rivals { Graph }

pub fn network(
  first: Int,
  last: Int,
  island: Size = 0,
  devices: Size = 1,
  is_fixed: Bool = false,
  zones: [Int] = [],
) -> Network {
  Network {
    branch: "branch",
    name: "lan",
    island,
    range: "{first}-{last}",
    span: Span { first, last },
    devices,
    is_fixed,
    zones: copy zones,
  }
}

pub fn bank_of(travel_costs: [Rupiah], networks: [Network], device_cost: Rupiah = 1) -> Bank {
  islands = travel_costs.map(travel_cost => Island { name: "island", travel_cost })
  Bank { islands, networks: copy networks, device_cost }
}

// Few addresses and zones, so that clashes are common, and small costs, so that ties and zeros are.
pub fn random_bank(seed: Int) -> Bank {
  var rng = random.new(seed)
  travel_costs = List<Rupiah>.filled_by(rng.between(1, 8), _ => rng.below(15))
  networks = List.filled_by(rng.between(0, 12), _ => {
    size = 1 << rng.below(3)
    first = size * rng.below(4 / size)
    network(
      first,
      first + size - 1,
      island: rng.below(travel_costs.size),
      devices: rng.below(8),
      is_fixed: rng.chance(0.08),
      zones: List.filled_by(if rng.chance(0.1) { 0 } else { 2 }, _ => rng.below(8)),
    )
  })

  bank_of(travel_costs, networks, device_cost: rng.below(4))
}

pub const branches_in_order = ["alor", "Bima", "curup", "Dompu"]

// No two names are the same, the islands' aren't in order, and the amounts need commas.
pub fn named_bank(seed: Int) -> Bank {
  Bank { islands, networks, device_cost } = random_bank(seed)
  var rng = random.new(seed + 1)
  Bank {
    islands: List.filled_by(islands.size, at => {
      Island { name: "Pulau {9 - at}", travel_cost: islands[at].travel_cost * 500 }
    }),
    networks: List.filled_by(networks.size, at => {
      Network { ..networks[at], branch: branches_in_order[rng.below(4)], name: "lan {at}" }
    }),
    device_cost: device_cost * 500,
  }
}

// The models are written from the spec, and share nothing with the code.
pub fn model_clash(a: Network, b: Network) -> Bool { are_linked(a, b) and not are_apart(a, b) }

fn are_apart(a: Network, b: Network) -> Bool {
  a.span.last < b.span.first or b.span.last < a.span.first
}

fn are_linked(a: Network, b: Network) -> Bool {
  a.zones == [] or b.zones == [] or Set.of(a.zones).has_any(Set.of(b.zones))
}

pub fn model_name(each: Network) -> Text { "{each.branch} / {each.name} ({each.range})" }

pub fn model_place(bank: Bank, each: Network) -> Text {
  "{model_name(each)} on {bank.islands[each.island].name}"
}

// Tries every three networks, and keeps the first match for each later one.
pub fn model_lookalikes(networks: [Network], decisions: [Decision]) -> List<Lookalike> {
  var found = List<Lookalike>()
  for later, a in networks {
    for partner, b in networks[..later] {
      if decisions[later] != :keep or decisions[partner] != :keep { continue }
      if are_apart(a, b) or are_linked(a, b) { continue }
      for third, c in networks {
        if third != later and third != partner and are_linked(a, c) and are_linked(b, c) {
          found.push(Lookalike { later, partner, third })
        }
      }
    }
  }

  found.dedup_by(alike => alike.later)
  found
}

pub fn random_graph(seed: Int, size: Size) -> Graph {
  var rng = random.new(seed)
  top_weight = if rng.chance(0.5) { 3 } else { 50 }
  var graph = Graph(List.filled_by(size, _ => rng.between(0, top_weight)))
  density = 0.1 + rng.float() / 2.0
  for a in 0..size {
    for b in 0..a {
      if rng.chance(density) { graph.add_rivals(a, b) }
    }
  }

  graph
}

pub fn has_no_rivals(graph: Graph, nodes: [Size]) -> Bool {
  nodes.all(a => nodes.count(b => graph.excluded[a].has(b)) == 1)
}

// Tries every choice among the first `count` nodes that fits beside `chosen`.
pub fn heaviest_weight(graph: Graph, count: Size, chosen: [Size] = []) -> Int {
  if count == 0 { return 0 }
  node = count - 1
  without = heaviest_weight(graph, node, chosen)
  if chosen.any(other => graph.excluded[node].has(other)) { return without }
  max(without, graph.weights[node] + heaviest_weight(graph, node, chosen + [node]))
}

// Types the text another way that reads the same: in another case, with other spaces, and with
// characters that don't show.
pub fn retyped(text: Str, edit rng: random.Rng) -> Text {
  spaces = [" ", "  ", "\u{a0}", "\u{2009}", " \u{200b} "]
  unseen = ["\u{200b}", "\u{200e}", "\u{ad}", "\u{2060}", "\u{feff}"]
  var typed = ""
  for char in " {text} ".chars {
    if char == ' ' {
      typed.add(spaces[rng.below(spaces.size)])
    } else {
      typed.push_char(if rng.chance(0.2) { unicode.upper_char(char) } else { char })
    }

    if rng.chance(0.1) { typed.add(unseen[rng.below(unseen.size)]) }
  }

  typed
}
