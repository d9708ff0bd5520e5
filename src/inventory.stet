// Reads the bank's lists of islands and networks.
import ./address_range
import ./bank { Island, Network }
import ./sheet { BadRow, Row }
import ./spelling
import ./zone_names

pub fn read_islands(text: Str) -> List<Island> {
  var islands = List<Island>(), lines = Map<Text, Size>()
  sheet.each_row(text, ["island", "travel_cost"], optional: [], row => {
    name = row.name("island")
    refuse_repeat(edit lines, spelling.key(name), row, "island")
    islands.push(Island { name, travel_cost: row.number("travel_cost") })
  })

  islands
}

pub data Inventory {
  networks: List<Network>,
  zones: List<Text>,  // Each zone's name, at the position by which the networks refer to it.
  has_zones_column: Bool,
  public_ranges: List<PublicRange>,
}

// A mistyped address would likely be one, and would hide clashes.
pub data PublicRange { line: Size, text: Text }

// With `listed_zones`, which holds spelling keys, a row that has any other zone is refused.
pub fn read_networks(text: Str, islands: [Island], listed_zones: Set<Text>? = none) -> Inventory {
  claim if succeeds and listed_zones is some(listed) {
    every network in result.networks {
      every zone in network.zones {
        0 <= zone < result.zones.size and listed.has(result.zones[zone])
      }
    }
  }

  var island_positions = Map<Text, Size>()
  for at, island in islands { island_positions[spelling.key(island.name)] = at }

  var networks = List<Network>(), zone_positions = Map<Text, Int>()
  var lines = Map<(Size, Text, Text), Size>(), public_ranges = List<PublicRange>()
  required = ["island", "branch", "network", "range", "devices", "fixed"]
  headings = sheet.each_row(text, required, optional: ["zones"], row => {
    // A network's zones are positions in this map, which only ever gets listed names.
    invariant are_listed(zone_positions, listed_zones)
    invariant every network in networks {
      every zone in network.zones { 0 <= zone < zone_positions.size }
    }

    island = island_positions.get(spelling.key(row.name("island")))
      else fail row.bad_cell("island", "isn't in the list of islands")
    branch = row.name("branch")
    name = row.name("network")

    // A row that's listed twice would clash with itself.
    key = (island, spelling.key(branch), spelling.key(name))
    refuse_repeat(edit lines, key, row, "network")

    range = address_range.read_range(row.cell("range")) catch e {
      fail row.bad_cell("range", e.message())
    }

    if range.is_public_ipv4() {
      public_ranges.push(PublicRange { line: row.line, text: range.text })
    }

    networks.push(Network {
      branch,
      name,
      island,
      range: range.text,
      span: range.span,
      devices: row.number("devices"),
      is_fixed: row.yes_or_no("fixed"),
      zones: read_zones(row, listed_zones, edit zone_positions),
    })
  })

  has_zones_column = headings.has("zones")
  Inventory { networks, zones: zone_positions.keys(), has_zones_column, public_ranges }
}

// Every zone so far is on the list, if there is one, and has a position among them.
spec fn are_listed(positions: Map<Text, Int>, listed_zones: Set<Text>?) -> Bool {
  every name, zone in positions {
    0 <= zone < positions.size
      and if listed_zones is some(listed) { listed.has(name) } else { true }
  }
}

fn read_zones(row: Row, listed_zones: Set<Text>?, edit positions: Map<Text, Int>) -> List<Int> {
  proved require are_listed(positions, listed_zones)
  claim are_listed(positions, listed_zones) and positions.size >= old positions.size
  claim if succeeds {
    every zone in result { 0 <= zone < positions.size }
  }

  names = zone_names.read(row.cell("zones")) catch e {
    fail row.bad_cell("zones", "{e.message()}, or leave it blank to communicate with all")
  }

  if listed_zones is some(listed) { refuse_unlisted(row, names, listed) }
  var zones = List<Int>()
  for name in names {
    invariant are_listed(positions, listed_zones)

    next = positions.size
    zones.push_unique(positions.get_or_insert(name, next))
  }

  zones
}

fn refuse_unlisted(row: Row, zones: [Text], listed: Set<Text>) {
  claim succeeds == every zone in zones { listed.has(zone) }

  unlisted = zones.filter(zone => not listed.has(zone))
  if unlisted.is_empty() { return }
  quoted = Set.of(unlisted).map(zone => "\"{zone}\"")
  fail row.bad_cell("zones", "has {quoted.join(" and ")}, which --zones doesn't list")
}

fn refuse_repeat<K: Key + Copy + Owned>(edit lines: Map<K, Size>, key: K, row: Row, column: Str) {
  if lines.get(key) is some(line) { fail row.bad_cell(column, "is already on line {line}") }
  lines[key] = row.line
}

// The zones that have just one network. A misspelled zone would be one, and would hide clashes.
pub fn Inventory.lone_zones(self) -> List<Text> {
  var members = List.filled(@zones.size, 0)
  for network in @networks {
    for zone in network.zones { members[zone] += 1 }
  }

  var lone = List<Text>()
  for zone, name in @zones {
    if members[zone] == 1 { lone.push(name) }
  }

  lone
}
