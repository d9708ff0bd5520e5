// Finds and words every warning. None of them changes the report or the exit code.
import ./address_range { Range }
import ./bank { Bank }
import ./inventory { Entry, Inventory }
import ./lookalikes { Lookalike }
import ./pools { Pool }
import ./report { Report, located }

// Each of these may be a typo: in a heading, an address, a length or a zone.
pub fn about_networks_file(file: Str, found: Inventory) -> List<Text> {
  of_missing_zones_column(file, found)
    + of_public_ranges(file, found.entries)
    + of_small_ranges(file, found.entries)
    + found.lone_zones().map(zone => "only one network is in the zone \"{zone}\"")
}

pub fn about_pool(pool: Pool) -> List<Text> {
  pool.ranges.filter_map(range => of_public_range("--pool", range))
}

pub fn about_plan(found: Report) -> List<Text> { of_lookalikes(found) + of_large_new_ranges(found) }

fn of_missing_zones_column(file: Str, found: Inventory) -> List<Text> {
  if found.has_zones_column { return [] }
  ["{file} has no zones column, so every network must communicate with every other"]
}

fn of_public_ranges(file: Str, entries: [Entry]) -> List<Text> {
  entries.filter_map(entry => of_public_range("{file}:{entry.line}", entry.range))
}

fn of_public_range(source: Str, range: Range) -> Text? {
  if range.is_public_ipv4() { "{source}: {range.text} isn't a private range" } else { none }
}

fn of_small_ranges(file: Str, entries: [Entry]) -> List<Text> {
  entries.filter(entry => not entry.range.prefix.can_hold(entry.network.devices)).map(entry => {
    devices = entry.network.devices.with_noun("device")
    "{file}:{entry.line}: {entry.range.text} is too small for {devices}"
  })
}

fn of_lookalikes(found: Report) -> List<Text> {
  claim result.size == found.lookalikes.size
  claim every at in 0..result.size { result[at] == of_lookalike(found.bank, found.lookalikes[at]) }

  found.lookalikes.map(alike => of_lookalike(found.bank, alike))
}

fn of_lookalike(bank: Bank, alike: Lookalike) -> Text {
  "{located(bank, alike.later)} shares addresses with {located(bank, alike.partner)}, "
    + "and both must reach {located(bank, alike.third)}"
}

fn of_large_new_ranges(found: Report) -> List<Text> {
  allotment = found.allotment else return []
  requests = allotment.demand.requests
  allotment.demand.changes.filter(at => requests[at].is_large_by_default()).map(at => {
    devices = found.bank.networks[at].devices.with_noun("device")
    "{located(found.bank, at)} asks for a /{requests[at].prefix.length} for {devices}; "
      + "the column new_prefix can give it a smaller range"
  })
}
