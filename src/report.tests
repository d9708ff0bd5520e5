import random
import ./bank { Island, Network }
import ./prefixes { Prefix }
import ./samples {
  bank_of, branches_in_order, model_clash, model_name, model_place, named_bank, network, retyped,
}

fn lines_of(report: Report) -> List<Text> {
  var lines = List<Text>()
  report.each_line(line => lines.push(line))
  lines
}

test "an island's branches are in order of name, whatever their case" {
  branches = ["Maumere", "ende", "Ruteng", "bajawa", "ENDE", "Ende"]
  networks = branches.map(branch => Network { ..network(0, 7), branch })
  lines = lines_of(Report(bank_of([1], networks + [network(0, 7, is_fixed: true)]), 1000))
  expect lines.filter_map(line => (try line.strip_prefix("  Renumber ")).cut(' ').0)
    == ["bajawa", "ende", "ENDE", "Ende", "Maumere", "Ruteng"]
}

test "a branch's work stays together, however its name was typed" (seed: u32) {
  var rng = random.new(seed)
  networks = List.filled_by(6, at => {
    branch = retyped(if at % 2 == 0 { "Labuan Bajo" } else { "Labuan Tereng" }, edit rng)
    Network { ..network(0, 7, devices: at), branch }
  })

  lines = lines_of(Report(bank_of([1], networks + [network(0, 7, is_fixed: true)]), 1000))
  expect lines.filter_map(line => (try line.cut_text("(0-7), ").1).cut(' ').0)
    == ["0", "2", "4", "1", "3", "5"]
}

// The model below takes a plan's decisions, and words them with none of the report's code.
fn model_count(count: Int, noun: Str) -> Text {
  if count == 1 { "1 {noun}" } else { "{count} {noun}s" }
}

fn model_unresolved(bank: Bank) -> List<Text> {
  var lines = List<Text>()
  for at, a in bank.networks {
    for b in bank.networks[at + 1..] {
      if a.is_fixed and b.is_fixed and model_clash(a, b) {
        lines.push("  {model_place(bank, a)} clashes with {model_place(bank, b)}")
      }
    }
  }

  if lines.is_empty() { return [] }
  clashes = if lines.size == 1 { "1 clash" } else { "{lines.size} clashes" }
  lines.insert(0, "UNRESOLVED: {clashes} between fixed networks")
  lines + [""]
}

fn model_report(bank: Bank, decisions: [Decision]) -> List<Text> {
  var lines = List<Text>(), trips = 0, travel = 0, changed = 0, all_devices = 0
  for position, island in bank.islands {
    var work = List<Text>(), devices = 0
    for branch in branches_in_order {
      for at, each in bank.networks {
        if each.island != position or each.branch != branch { continue }
        :renumber(other) = decisions[at] else continue
        status = if bank.networks[other].is_fixed { "is fixed" } else { "stays" }
        work.push("  Renumber {model_name(each)}, {model_count(each.devices, "device")}")
        work.push("    clashes with {model_place(bank, bank.networks[other])}, which {status}")
        devices += each.devices
        changed += 1
      }
    }

    if work.is_empty() { continue }
    price = "{model_count(devices, "device")} at Rp {(devices * bank.device_cost).with_commas()}"
    lines.push("{island.name}: one trip at Rp {island.travel_cost.with_commas()}, {price}")
    lines += work + [""]
    trips += 1
    travel += island.travel_cost
    all_devices += devices
  }

  if trips == 0 { lines = ["No network is to be renumbered.", ""] }
  effort = all_devices * bank.device_cost
  counts = "{model_count(all_devices, "device")} in {model_count(changed, "network")}"
  lines + model_unresolved(bank) + [
    "Travel: Rp {travel.with_commas()} for {model_count(trips, "trip")}",
    "Effort: Rp {effort.with_commas()} for {counts}",
    "Total:  Rp {(travel + effort).with_commas()}",
    "No plan costs less.",
  ]
}

test "every line of the report is as a plain model words it" (seed: u32) {
  bank = named_bank(seed)
  report = Report(bank, 10_000_000)
  expect lines_of(report) == model_report(bank, report.decisions)
}

test "a pool only adds a line to each change, and a count of those with no room" (seed: u32) {
  bank = named_bank(seed)
  var report = Report(bank, 10_000_000), expected = List<Text>(), changes = 0
  for line in lines_of(report) {
    if line.starts_with("Travel: ") and changes > 2 {
      expected += ["NO ROOM: {model_count(changes - 2, "network")} got no new range", ""]
    }

    expected.push(line)
    if not line.starts_with("    clashes with ") { continue }
    outcome = if changes < 2 {
      "new range 10.64.{changes}.0/24"
    } else {
      "no room in the pool for a /24"
    }

    expected.push("    {outcome}")
    changes += 1
  }

  request = Request { prefix: Prefix { family: :ipv4, length: 24 }, has_new_prefix: false }
  report.give_new_ranges(pools.read("10.64.0.0/23"), List.filled(bank.networks.size, request))
  expect lines_of(report) == expected
}

// Copies the changes out of the report, as the crews did.
fn rows_copied_from(lines: [Text]) -> List<List<Text>> {
  var rows = List<List<Text>>(), island = ""
  for line in lines {
    if line.cut_text(": one trip at ") is (name, some(_)) { island = name }
    if line.strip_prefix("  Renumber ") is some(change) {
      (branch, some(after_branch)) = change.cut_text(" / ") else panic("no branch")
      (name, some(after_name)) = after_branch.cut_text(" (") else panic("no name")
      (range, some(devices)) = after_name.cut_text("), ") else panic("no range")
      rows.push([island, branch, name, range, devices.cut(' ').0, "", ""])
    }

    edit row = rows.last() else continue
    if line.strip_prefix("    clashes with ") is some(other) {
      row[6] = other.cut_text(", which").0
    }

    if line.strip_prefix("    new range ") is some(range) { row[5] = range }
    if line.starts_with("    no room ") { row[5] = "no room" }
  }

  rows
}

test "the crews' sheet has the report's changes, with a pool or without" (seed: u32) {
  bank = named_bank(seed)
  var report = Report(bank, 10_000_000), rng = random.new(seed)
  expect report.crew_sheet()[1..] == rows_copied_from(lines_of(report))

  requests = bank.networks.map(_ => {
    Request { prefix: Prefix { family: :ipv4, length: rng.between(23, 26) }, has_new_prefix: true }
  })

  report.give_new_ranges(pools.read("10.64.0.0/23"), requests)
  expect report.crew_sheet()[1..] == rows_copied_from(lines_of(report))
}
