// Reads the bank's lists of islands and networks.
import ./address_range { Range }
import ./bank { Island, Network }
import ./prefixes { Family, Prefix, Request }
import ./csv_file { Columns, Row }
import ./spelling
import ./zone_names

pub fn read_islands(text: Str) -> List<Island> {
  var islands = List<Island>(), lines = Map<Text, Size>()
  csv_file.each_row(text, Columns { required: ["island", "travel_cost"] }, row => {
    name = row.name("island")
    refuse_repeat(edit lines, spelling.key(name), row, "island")
    islands.push(Island { name, travel_cost: row.number("travel_cost") })
  })

  islands
}

pub data Inventory {
  entries: List<Entry>,
  zones: List<Text>,  // Each zone's name, at the position by which the networks refer to it.
  has_zones_column: Bool,
}

// One row of the networks' file. Its request is kept out of the network, so that no plan sees it.
pub data Entry { line: Size, network: Network, range: Range, request: Request }

pub fn Inventory.networks(self) -> List<Network> { @entries.map(entry => entry.network) }

// With `listed_zones`, which holds spelling keys, a row that has any other zone is refused.
pub fn read_networks(
  text: Str,
  islands: [Island],
  listed_zones: Set<Text>? = none,
  reads_new_prefix: Bool = false,
) -> Inventory {
  claim if succeeds and listed_zones is some(listed) {
    every network in result.networks() {
      every zone in network.zones {
        0 <= zone < result.zones.size and listed.has(result.zones[zone])
      }
    }
  }

  var island_positions = Map<Text, Size>()
  for at, island in islands { island_positions[spelling.key(island.name)] = at }

  var entries = List<Entry>(), zone_positions = Map<Text, Int>()
  var lines = Map<(Size, Text, Text), Size>()
  columns = Columns {
    required: ["island", "branch", "network", "range", "devices", "fixed"],
    optional: if reads_new_prefix { ["zones", "new_prefix"] } else { ["zones"] },
    range: "range",
  }

  header = csv_file.each_row(text, columns, row => {
    // A network's zones are positions in this map, which only ever gets listed names.
    invariant are_listed(zone_positions, listed_zones)
    invariant every entry in entries {
      every zone in entry.network.zones { 0 <= zone < zone_positions.size }
    }

    island = island_positions.get(spelling.key(row.name("island")))
      else fail row.bad_cell("island", "isn't in the list of islands")
    branch = row.name("branch")
    name = row.name("network")

    // A row that's listed twice would clash with itself.
    key = (island, spelling.key(branch), spelling.key(name))
    refuse_repeat(edit lines, key, row, "network")

    range = address_range.read_range(row.cell("range")) catch e {
      fail row.bad_cell("range", e.message())
    }

    devices = row.number("devices")
    network = Network {
      branch,
      name,
      island,
      range: range.text,
      span: range.span,
      devices,
      is_fixed: row.yes_or_no("fixed"),
      zones: read_zones(row, listed_zones, edit zone_positions),
    }

    has_new_prefix = not spelling.is_blank(row.cell("new_prefix"))
    prefix = if has_new_prefix {
      read_new_prefix(row, range.prefix.family, devices)
    } else {
      range.prefix
    }

    request = Request { prefix, has_new_prefix }
    entries.push(Entry { line: row.line, network, range, request })
  })

  Inventory { entries, zones: zone_positions.keys(), has_zones_column: header.has("zones") }
}

fn read_new_prefix(row: Row, family: Family, devices: Size) -> Prefix {
  digits = row.cell("new_prefix").trim_prefix("/")
  if digits.parse_digits(10) is some(length) and 1 <= length <= family.bits {
    prefix = Prefix { family, length: Int(length) }
    if prefix.can_hold(devices) { return prefix }
    fail row.bad_cell("new_prefix", "is too small for {devices.with_noun("device")}")
  }

  fail row.bad_cell("new_prefix", "isn't a prefix length from 1 to {family.bits}")
}

// Every zone so far is on the list, if there is one, and has a position among them.
spec fn are_listed(positions: Map<Text, Int>, listed_zones: Set<Text>?) -> Bool {
  every name, zone in positions {
    0 <= zone < positions.size
      and if listed_zones is some(listed) { listed.has(name) } else { true }
  }
}

fn read_zones(row: Row, listed_zones: Set<Text>?, edit positions: Map<Text, Int>) -> List<Int> {
  proved require are_listed(positions, listed_zones)
  claim are_listed(positions, listed_zones) and positions.size >= old positions.size
  claim if succeeds {
    every zone in result { 0 <= zone < positions.size }
  }

  names = zone_names.read(row.cell("zones")) catch e {
    fail row.bad_cell("zones", "{e.message()}, or leave it blank to communicate with all")
  }

  if listed_zones is some(listed) { refuse_unlisted(row, names, listed) }
  var zones = List<Int>()
  for name in names {
    invariant are_listed(positions, listed_zones)

    next = positions.size
    zones.push_unique(positions.get_or_insert(name, next))
  }

  zones
}

fn refuse_unlisted(row: Row, zones: [Text], listed: Set<Text>) {
  claim succeeds == every zone in zones { listed.has(zone) }

  unlisted = zones.filter(zone => not listed.has(zone))
  if unlisted.is_empty() { return }
  quoted = Set.of(unlisted).map(zone => "\"{zone}\"")
  fail row.bad_cell("zones", "has {quoted.join(" and ")}, which --zones doesn't list")
}

fn refuse_repeat<K: Key + Copy + Owned>(edit lines: Map<K, Size>, key: K, row: Row, column: Str) {
  if lines.get(key) is some(line) { fail row.bad_cell(column, "is already on line {line}") }
  lines[key] = row.line
}

// The zones that have just one network. A misspelled zone would be one, and would hide clashes.
pub fn Inventory.lone_zones(self) -> List<Text> {
  var members = List.filled(@zones.size, 0)
  for entry in @entries {
    for zone in entry.network.zones { members[zone] += 1 }
  }

  var lone = List<Text>()
  for zone, name in @zones {
    if members[zone] == 1 { lone.push(name) }
  }

  lone
}
