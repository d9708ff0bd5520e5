// Reads the bank's lists of islands and networks.
import ./address_range { Range }
import ./bank { Island, Network }
import ./prefixes { Family, Prefix, Request }
import ./csv_file { Columns, Row }
import ./spelling
import ./zone_names

pub fn read_islands(text: Str) -> List<Island> {
  var islands = List<Island>(), lines = Map<Text, Size>()
  csv_file.each_row(text, Columns { required: ["island", "travel_cost"] }, row => {
    name = row.name("island")
    refuse_repeat(edit lines, spelling.key(name), row, "island")
    islands.push(Island { name, travel_cost: row.number("travel_cost") })
  })

  islands
}

pub data Inventory {
  entries: List<Entry>,
  zones: List<Text>,  // Each zone's name, at the position by which the networks refer to it.
  has_zones_column: Bool,
}

// One row of the networks' file. Its request is kept out of the network, so that no plan sees it.
pub data Entry { line: Size, network: Network, range: Range, request: Request }

// They're moved, since copying spreads their zones out in memory. That made a bank of 20,000
// overlapping networks take a fifth longer.
pub fn Inventory.networks(take self) -> List<Network> {
  claim result == (old @entries).map(entry => entry.network)

  var networks = List<Network>()
  for entry in take @entries { networks.push(take entry.network) }
  networks
}

// With `listed_zones`, which holds spelling keys, a row that has any other zone is refused.
pub fn read_networks(
  text: Str,
  islands: [Island],
  listed_zones: Set<Text>? = none,
  reads_new_prefix: Bool = false,
) -> Inventory {
  claim if succeeds and listed_zones is some(listed) {
    every network in result.networks() {
      every zone in network.zones {
        0 <= zone < result.zones.size and listed.has(result.zones[zone])
      }
    }
  }

  var island_positions = Map<Text, Size>()
  for at, island in islands { island_positions[spelling.key(island.name)] = at }

  var entries = List<Entry>(), lines = Map<Place, Size>(), zone_positions = Map<Text, Int>()
  header = csv_file.each_row(text, network_columns(reads_new_prefix), row => {
    // A network's zones are positions in this map, which only ever gets listed names.
    invariant are_listed(zone_positions, listed_zones)
    invariant every entry in entries {
      every zone in entry.network.zones { 0 <= zone < zone_positions.size }
    }

    place = read_place(row, island_positions)
    refuse_repeat(edit lines, place.key(), row, "network")  // A repeat would clash with itself.
    entries.push(read_entry(row, place, listed_zones, edit zone_positions))
  })

  Inventory { entries, zones: zone_positions.keys(), has_zones_column: header.has("zones") }
}

fn network_columns(reads_new_prefix: Bool) -> Columns {
  Columns {
    required: ["island", "branch", "network", "range", "devices", "fixed"],
    optional: if reads_new_prefix { ["zones", "new_prefix"] } else { ["zones"] },
    range: "range",
  }
}

// Which network a row is about. Two rows are about the same one if their keys are equal.
data Place { island: Size, branch: Text, network: Text }

fn Place.key(self) -> Place {
  Place { island: @island, branch: spelling.key(@branch), network: spelling.key(@network) }
}

fn read_place(row: Row, island_positions: Map<Text, Size>) -> Place {
  island = island_positions.get(spelling.key(row.name("island")))
    else fail row.bad_cell("island", "isn't in the list of islands")
  Place { island, branch: row.name("branch"), network: row.name("network") }
}

fn read_entry(
  row: Row,
  take place: Place,
  listed_zones: Set<Text>?,
  edit zone_positions: Map<Text, Int>,
) -> Entry {
  proved require are_listed(zone_positions, listed_zones)
  claim are_listed(zone_positions, listed_zones) and zone_positions.size >= old zone_positions.size
  claim if succeeds {
    every zone in result.network.zones { 0 <= zone < zone_positions.size }
  }

  range = address_range.read_range(row.cell("range")) catch e {
    fail row.bad_cell("range", e.message())
  }

  network = Network {
    branch: place.branch,
    name: place.network,
    island: place.island,
    range: range.text,
    span: range.span,
    devices: row.number("devices"),
    is_fixed: row.yes_or_no("fixed"),
    zones: read_zones(row, listed_zones, edit zone_positions),
  }

  request = read_request(row, range.prefix, network.devices)
  Entry { line: row.line, network, range, request }
}

fn read_request(row: Row, current: Prefix, devices: Size) -> Request {
  has_new_prefix = not spelling.is_blank(row.cell("new_prefix"))
  prefix = if has_new_prefix { read_new_prefix(row, current.family, devices) } else { current }
  Request { prefix, has_new_prefix }
}

fn read_new_prefix(row: Row, family: Family, devices: Size) -> Prefix {
  digits = row.cell("new_prefix").trim_prefix("/")
  if digits.parse_digits(10) is some(length) and 1 <= length <= family.bits {
    prefix = Prefix { family, length: Int(length) }
    if prefix.can_hold(devices) { return prefix }
    fail row.bad_cell("new_prefix", "is too small for {devices.with_noun("device")}")
  }

  fail row.bad_cell("new_prefix", "isn't a prefix length from 1 to {family.bits}")
}

// Every zone so far is on the list, if there is one, and has a position among them.
spec fn are_listed(positions: Map<Text, Int>, listed_zones: Set<Text>?) -> Bool {
  every name, zone in positions {
    0 <= zone < positions.size
      and if listed_zones is some(listed) { listed.has(name) } else { true }
  }
}

fn read_zones(row: Row, listed_zones: Set<Text>?, edit positions: Map<Text, Int>) -> List<Int> {
  proved require are_listed(positions, listed_zones)
  claim are_listed(positions, listed_zones) and positions.size >= old positions.size
  claim if succeeds {
    every zone in result { 0 <= zone < positions.size }
  }

  names = zone_names.read(row.cell("zones")) catch e {
    fail row.bad_cell("zones", "{e.message()}, or leave it blank to communicate with all")
  }

  if listed_zones is some(listed) { refuse_unlisted(row, names, listed) }
  var zones = List<Int>()
  for name in names {
    invariant are_listed(positions, listed_zones)

    next = positions.size
    zones.push_unique(positions.get_or_insert(name, next))
  }

  zones
}

fn refuse_unlisted(row: Row, zones: [Text], listed: Set<Text>) {
  claim succeeds == every zone in zones { listed.has(zone) }

  unlisted = zones.filter(zone => not listed.has(zone))
  if unlisted.is_empty() { return }
  quoted = Set.of(unlisted).map(zone => "\"{zone}\"")
  fail row.bad_cell("zones", "has {quoted.join(" and ")}, which --zones doesn't list")
}

fn refuse_repeat<K: Key + Copy + Owned>(edit lines: Map<K, Size>, key: K, row: Row, column: Str) {
  if lines.get(key) is some(line) { fail row.bad_cell(column, "is already on line {line}") }
  lines[key] = row.line
}

// The zones that have just one network. A misspelled zone would be one, and would hide clashes.
pub fn Inventory.lone_zones(self) -> List<Text> {
  var members = List.filled(@zones.size, 0)
  for entry in @entries {
    for zone in entry.network.zones { members[zone] += 1 }
  }

  var lone = List<Text>()
  for zone, name in @zones {
    if members[zone] == 1 { lone.push(name) }
  }

  lone
}
