// Words a plan for the people who will carry it out.
import ./address_range
import ./bank { Bank }
import ./costs { Bill, Trip, effort_cost, renumbered_devices, total_cost, travel_cost }
import ./lookalikes { Lookalike }
import ./new_ranges { Allotment, Demand }
import ./plan { Decision, Pair }
import ./pools { Pool }
import ./prefixes { Request }
import ./savings
import ./spelling

// A bank, and all that's printed about it.
pub type Report {
  pub readonly bank: Bank,
  pub readonly decisions: List<Decision>,
  bill: Bill,
  pub readonly unresolved: List<Pair>,
  pub readonly lookalikes: List<Lookalike>,
  is_cheapest: Bool,
  pub readonly allotment: Allotment? = none,  // Without a pool, there's none.
}
  claim plan.is_allowed(@bank.networks, @decisions)
  claim plan.is_justified(@bank.networks, @decisions)
  claim @bill == costs.bill(@bank, @decisions) and @bill.adds_up(@bank, @decisions)
  claim @bill.lists_the_changes(@decisions)
  claim @unresolved == plan.fixed_clashes(@bank.networks)
  claim lookalikes.is_full_list(@bank.networks, @decisions, @lookalikes)
  claim if @is_cheapest { costs.costs_least(@bank, @decisions) }
  claim if @allotment is some(given) { is_demand_of(@bank, @decisions, given.demand) }

// Every range in the networks' file is taken, and just the renumbered networks need a new one.
spec fn is_demand_of(bank: Bank, decisions: [Decision], demand: Demand) -> Bool {
  demand.taken == bank.networks.map(network => network.span)
    and demand.requests.size == decisions.size
    and (every at in demand.changes { at < decisions.size })
    and every at in 0..decisions.size { demand.changes.has(at) == (decisions[at] is :renumber(_)) }
}

// With no clock or fresh random numbers, the same bank and steps always give the same plan.
pub fn Report.new(take bank: Bank, search_steps: Size) -> Report uses nothing {
  claim result.bank == bank

  proposal = savings.propose(bank, search_steps)
  decisions = plan.decide(bank.networks, proposal.keep)
  bill = costs.bill(bank, decisions)
  unresolved = plan.fixed_clashes(bank.networks)
  alike = lookalikes.find(bank.networks, decisions)
  Report { bank, decisions, bill, unresolved, lookalikes: alike, is_cheapest: proposal.is_cheapest }
}

pub fn Report.give_new_ranges(edit self, take pool: Pool, take requests: List<Request>) {
  require requests.size == @bank.networks.size
  claim @allotment is some(given)
    and given.demand.pool == pool
    and given.demand.requests == requests

  // The pool changes neither the plan nor its costs.
  claim identical(self, Report { ..old self, allotment: @allotment })

  taken = @bank.networks.map(network => network.span)
  @allotment = Allotment(Demand { pool, taken, requests, changes: @changes() })
}

// The networks that are renumbered, in the order in which they're printed.
fn Report.changes(self) -> List<Size> {
  claim every at in 0..@decisions.size { result.has(at) == (@decisions[at] is :renumber(_)) }
  claim every at in result { at < @decisions.size }

  // So none is listed twice.
  claim result.size == @decisions.count(decision => decision is :renumber(_))

  var changes = List<Size>()
  for done, trip in @bill.trips {
    invariant changes.size == @bill.trips[..done].sum(each => each.networks.size)
    invariant every at: Size {
      changes.has(at) == any i in 0..done { @bill.trips[i].networks.has(at) }
    }

    changes += in_printed_order(@bank, trip)
  }

  changes
}

// How many networks found no room in the pool.
pub fn Report.unserved(self) -> Size {
  claim (result > 0)
    == (@allotment is some(given)
      and not (given.demand.can_fit(:ipv4) and given.demand.can_fit(:ipv6)))

  @allotment?.unserved() else 0
}

// The lines aren't collected, since a few thousand fixed networks can have millions of clashes.
pub fn Report.each_line<E>(self, print: fn(Str) fails E) {
  for trip in @bill.trips {
    for line in trip_lines(@bank, @decisions, @allotment, trip) { print(line) }
    print("")
  }

  if @bill.trips.is_empty() {
    print("No network is to be renumbered.")
    print("")
  }

  @each_unresolved_line(print)
  if not @unresolved.is_empty() { print("") }

  if @unserved() > 0 {
    print("NO ROOM: {@unserved().with_noun("network")} got no new range")
    print("")
  }

  for line in @total_lines() { print(line) }
  print(@verdict())
}

pub fn Report.each_unresolved_line<E>(self, print: fn(Str) fails E) {
  if @unresolved.is_empty() { return }
  print("UNRESOLVED: {@unresolved.size.with_noun("clash", "clashes")} between fixed networks")
  for pair in @unresolved {
    print("  {located(@bank, pair.first)} clashes with {located(@bank, pair.second)}")
  }
}

fn Report.verdict(self) -> Str {
  // A plan is only called the cheapest if it is.
  claim if result == "No plan costs less." { costs.costs_least(@bank, @decisions) }

  // Nobody is told to look for a plan that's cheaper than nothing.
  claim if total_cost(@bank, @decisions) == 0 { result == "No plan costs less." }

  if @is_cheapest or @bill.total() == 0 { return "No plan costs less." }
  "The search stopped at its limit, so a cheaper plan may exist. Try a larger --search."
}

fn trip_lines(bank: Bank, decisions: [Decision], allotment: Allotment?, trip: Trip) -> List<Text> {
  island = bank.islands[trip.island]
  effort = "{trip.devices.with_noun("device")} at {rupiah(trip.devices * bank.device_cost)}"
  var lines: List<Text> = ["{island.name}: one trip at {rupiah(island.travel_cost)}, {effort}"]

  for at in in_printed_order(bank, trip) {
    :renumber(other) = decisions[at] else panic("a trip only lists networks that change")
    status = if bank.networks[other].is_fixed { "is fixed" } else { "stays" }
    lines.push("  Renumber {named(bank, at)}, {bank.networks[at].devices.with_noun("device")}")
    lines.push("    clashes with {located(bank, other)}, which {status}")
    if allotment is some(given) { lines.push("    {new_range_line(given, at)}") }
  }

  lines
}

// Sorting brings each branch's work together.
fn in_printed_order(bank: Bank, trip: Trip) -> List<Size> {
  claim every at: Size { result.has(at) == trip.networks.has(at) }

  trip.networks.sorted_by(at => spelling.key(bank.networks[at].branch))
}

fn new_range_line(allotment: Allotment, at: Size) -> Text {
  if new_range(allotment, at) is some(range) { return "new range {range}" }
  "no room in the pool for a /{allotment.demand.requests[at].prefix.length}"
}

fn new_range(allotment: Allotment, at: Size) -> Text? {
  address_range.spell(try allotment.spans[at], allotment.demand.requests[at].prefix)
}

const crew_headings: List<Text> = [
  "island", "branch", "network", "range", "devices", "new_range", "clashes_with",
]

// The cells of the crews' sheet: a header, and then a row for each change.
pub fn Report.crew_sheet(self) -> List<List<Text>> {
  spec changes = @changes()
  claim every row in result { row.size == 7 }
  claim result.size == 1 + changes.size and result[0] == crew_headings
  claim every i in 0..changes.size { @is_row_for(changes[i], result[i + 1]) }

  [crew_headings] + @changes().map(at => @crew_row(at))
}

// The row names that network, and the one that it must change for. Python spells any new range.
spec fn Report.is_row_for(self, at: Size, row: [Text]) -> Bool {
  network = @bank.networks.get(at) else return false
  some(:renumber(other)) = @decisions.get(at) else return false
  row.size == 7
    and row[0] == @bank.islands[network.island].name
    and row[1] == network.branch
    and row[2] == network.name
    and row[3] == network.range
    and row[4] == decimal(network.devices)
    and row[6] == located(@bank, other)
}

fn Report.crew_row(self, at: Size) -> List<Text> {
  claim @is_row_for(at, result)

  network = @bank.networks[at]
  :renumber(other) = @decisions[at] else panic("only a network that changes has a row")
  [
    @bank.islands[network.island].name,
    network.branch,
    network.name,
    network.range,
    "{network.devices}",
    if @allotment is some(given) { new_range(given, at) else "no room" } else { "" },
    located(@bank, other),
  ]
}

fn Report.total_lines(self) -> List<Text> {
  spec visited = costs.visited_islands(@bank, @decisions).size
  spec changed = @decisions.count(decision => decision is :renumber(_))

  // Each figure is right for the plan.
  claim result.size == 3
  claim result[0]
    == "Travel: Rp "
      + decimal_with_commas(travel_cost(@bank, @decisions))
      + " for "
      + counted(visited, "trip")
  claim result[1]
    == "Effort: Rp "
      + decimal_with_commas(effort_cost(@bank, @decisions))
      + " for "
      + counted(renumbered_devices(@bank, @decisions), "device")
      + " in "
      + counted(changed, "network")
  claim result[2] == "Total:  Rp " + decimal_with_commas(total_cost(@bank, @decisions))

  devices = @bill.trips.sum(trip => trip.devices).with_noun("device")
  networks = @bill.trips.sum(trip => trip.networks.size).with_noun("network")
  [
    "Travel: {rupiah(@bill.travel)} for {@bill.trips.size.with_noun("trip")}",
    "Effort: {rupiah(@bill.effort)} for {devices} in {networks}",
    "Total:  {rupiah(@bill.total())}",
  ]
}

spec fn counted(count: Int, noun: [u8]) -> [u8] {
  decimal_with_commas(count) + " " + if count == 1 { noun } else { noun + "s" }
}

fn named(bank: Bank, at: Size) -> Text {
  network = bank.networks[at]
  "{network.branch} / {network.name} ({network.range})"
}

pub fn located(bank: Bank, at: Size) -> Text {
  "{named(bank, at)} on {bank.islands[bank.networks[at].island].name}"
}

fn rupiah(amount: Int) -> Text { "Rp {amount.with_commas()}" }
