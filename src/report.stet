// Words a plan for the people who will carry it out.
import printf
import unicode
import ./bank { Bank }
import ./costs { Trip }
import ./plan { Decision, Pair }

pub fn lines(
  bank: Bank,
  decisions: [Decision],
  unresolved: [Pair],
  is_cheapest: Bool,
) -> List<Text> {
  bill = costs.bill(bank, decisions)
  var out = List<Text>()
  for trip in bill.trips { out += trip_lines(bank, decisions, trip) + [""] }
  if bill.trips.is_empty() { out += ["No network is to be renumbered.", ""] }

  if not unresolved.is_empty() {
    out.push("UNRESOLVED: {unresolved.size.with_noun("clash", "clashes")} between fixed networks")
    for pair in unresolved {
      out.push("  {located(bank, pair.first)} clashes with {located(bank, pair.second)}")
    }

    out.push("")
  }

  devices = bill.trips.sum(trip => trip.devices)
  changes = bill.trips.sum(trip => trip.networks.size)
  out.push("Travel: {rupiah(bill.travel)} for {bill.trips.size.with_noun("trip")}")
  out.push(
    "Effort: {rupiah(bill.effort)} for {devices.with_noun("device")} in {changes.with_noun("network")}"
  )
  out.push("Total:  {rupiah(bill.total())}")
  out.push(
    if is_cheapest {
      "No plan costs less."
    } else {
      "The search stopped at its limit, so a cheaper plan may exist. Raise --search to look longer."
    }
  )

  // The names come from a file, and mustn't be able to add a line or drive the terminal.
  for edit line in out { line = printf.replace_control_chars(line) }
  out
}

fn trip_lines(bank: Bank, decisions: [Decision], trip: Trip) -> List<Text> {
  island = bank.islands[trip.island]
  var out: List<Text> = [
    "{island.name}: one trip at {rupiah(island.travel_cost)}, {trip.devices.with_noun("device")} at {rupiah(trip.devices * bank.device_cost)}",
  ]

  // Sorting brings each branch's work together.
  for at in trip.networks.sorted_by(at => unicode.name_key(bank.networks[at].branch)) {
    :renumber(other) = decisions[at] else panic("a trip only lists networks that change")
    status = if bank.networks[other].is_fixed { "is fixed" } else { "stays" }
    out.push("  Renumber {named(bank, at)}, {bank.networks[at].devices.with_noun("device")}")
    out.push("    clashes with {located(bank, other)}, which {status}")
  }

  out
}

fn named(bank: Bank, at: Size) -> Text {
  network = bank.networks[at]
  "{network.branch} / {network.name} ({network.range})"
}

fn located(bank: Bank, at: Size) -> Text {
  "{named(bank, at)} on {bank.islands[bank.networks[at].island].name}"
}

fn rupiah(amount: Int) -> Text { "Rp {amount.with_commas()}" }
