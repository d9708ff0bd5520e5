// Groups a plan's work into trips, and adds up what it costs.
import ./bank { Bank }
import ./plan { Decision }

// One visit to an island, to renumber these networks.
pub data Trip { island: Size, networks: List<Size>, devices: Int }

pub data Bill { trips: List<Trip>, travel: Int, effort: Int }

pub fn Bill.total(self) -> Int { @travel + @effort }

pub fn bill(bank: Bank, decisions: [Decision]) -> Bill {
  require decisions.size == bank.networks.size

  // There's one trip to each island that has work, and no other.
  claim result.trips.map(trip => trip.island) == visited_islands(bank, decisions)

  // A trip lists just the work on its island.
  claim every trip in result.trips {
    every at in 0..decisions.size {
      trip.networks.has(at) == is_work(bank, decisions, trip.island, at)
    }
  }

  // It lists each of those networks once, in the file's order, and counts their devices.
  claim every trip in result.trips {
    trip.networks == work_list(bank, decisions, trip.island)
      and trip.devices == trip.networks.sum(at => devices_in(bank, at))
  }

  claim result.adds_up(bank, decisions)
  claim result.lists_the_changes(decisions)

  var trips = List<Trip>(), travel = 0
  for island in 0..bank.islands.size {
    invariant trips.sum(trip => trip.devices)
      == work_before(bank, decisions, island, at => devices_in(bank, at))
    invariant trips.sum(trip => trip.networks.size) == work_before(bank, decisions, island, _ => 1)
    invariant every trip in trips {
      every at in trip.networks { at < decisions.size }
    }

    invariant every at in 0..decisions.size {
      if decisions[at] is :renumber(_) and bank.networks[at].island < island {
        any trip in trips { trip.networks.has(at) }
      }
    }

    proof next_island(bank, decisions, island, at => devices_in(bank, at))
    proof next_island(bank, decisions, island, _ => 1)
    networks = work_on(bank, decisions, island)
    if networks.is_empty() { continue }
    trips.push(Trip { island, networks, devices: networks.sum(at => bank.networks[at].devices) })
    travel += bank.islands[island].travel_cost
  }

  var devices = 0
  for at, decision in decisions {
    if decision is not :keep { devices += bank.networks[at].devices }
  }

  Bill { trips, travel, effort: bank.device_cost * devices }
}

fn work_on(bank: Bank, decisions: [Decision], island: Size) -> List<Size> {
  require decisions.size == bank.networks.size
  claim result == work_list(bank, decisions, island)
  claim every at in result { at < decisions.size }
  claim every at in 0..decisions.size { result.has(at) == is_work(bank, decisions, island, at) }
  claim (result.size > 0) == has_work(bank, decisions, island)

  var work = List<Size>()
  for at, network in bank.networks {
    if network.island == island and decisions[at] is not :keep { work.push(at) }
  }

  work
}

// The sums are right, and between them the trips have each renumbered network and device once.
pub spec fn Bill.adds_up(self, bank: Bank, decisions: [Decision]) -> Bool {
  @travel == travel_cost(bank, decisions)
    and @effort == effort_cost(bank, decisions)
    and @trips.size == visited_islands(bank, decisions).size
    and @trips.sum(trip => trip.networks.size) == decisions.count(each => each is :renumber(_))
    and @trips.sum(trip => trip.devices) == renumbered_devices(bank, decisions)
}

// Each renumbered network is on a trip, and nothing else is.
pub spec fn Bill.lists_the_changes(self, decisions: [Decision]) -> Bool {
  (every trip in @trips {
    every at in trip.networks { at < decisions.size and decisions[at] is :renumber(_) }
  })
    and every at in 0..decisions.size {
      if decisions[at] is :renumber(_) {
        any trip in @trips { trip.networks.has(at) }
      }
    }
}

pub spec fn visited_islands(bank: Bank, decisions: [Decision]) -> [Int] {
  range_list(0, bank.islands.size).filter(island => has_work(bank, decisions, island))
}

// No plan that the spec allows costs less than this one.
pub spec fn costs_least(bank: Bank, decisions: [Decision]) -> Bool {
  every other: List<Decision> {
    if plan.is_allowed(bank.networks, other) {
      total_cost(bank, decisions) <= total_cost(bank, other)
    }
  }
}

pub spec fn total_cost(bank: Bank, decisions: [Decision]) -> Int {
  travel_cost(bank, decisions) + effort_cost(bank, decisions)
}

// An island's travel is paid once if it has work, however much, and otherwise not at all.
pub spec fn travel_cost(bank: Bank, decisions: [Decision]) -> Int {
  range_list(0, bank.islands.size).sum(island => if has_work(bank, decisions, island) {
    bank.islands[island].travel_cost
  } else {
    0
  })
}

// Every device that's renumbered is paid for once.
pub spec fn effort_cost(bank: Bank, decisions: [Decision]) -> Int {
  bank.device_cost * renumbered_devices(bank, decisions)
}

pub spec fn renumbered_devices(bank: Bank, decisions: [Decision]) -> Int {
  range_list(0, decisions.size)
    .sum(at => if decisions[at] is :keep { 0 } else { devices_in(bank, at) })
}

pub spec fn devices_in(bank: Bank, at: Int) -> Int {
  if 0 <= at < bank.networks.size { bank.networks[at].devices } else { 0 }
}

pub spec fn is_work(bank: Bank, decisions: [Decision], island: Int, at: Int) -> Bool {
  0 <= at < decisions.size
    and at < bank.networks.size
    and bank.networks[at].island == island
    and decisions[at] is :renumber(_)
}

pub spec fn has_work(bank: Bank, decisions: [Decision], island: Int) -> Bool {
  any at in 0..decisions.size { is_work(bank, decisions, island, at) }
}

spec fn work_list(bank: Bank, decisions: [Decision], island: Int) -> [Int] {
  range_list(0, decisions.size).filter(at => is_work(bank, decisions, island, at))
}

// Adds up `amount` over the networks that are renumbered on the islands before this one.
spec fn work_before(bank: Bank, decisions: [Decision], island: Int, amount: fn(Int) -> Int) -> Int {
  require decisions.size == bank.networks.size

  range_list(0, decisions.size).sum(at => {
    if decisions[at] is :renumber(_) and bank.networks[at].island < island { amount(at) } else { 0 }
  })
}

proof fn next_island(bank: Bank, decisions: [Decision], island: Int, amount: fn(Int) -> Int) {
  require decisions.size == bank.networks.size
  claim work_before(bank, decisions, island + 1, amount)
    == work_before(bank, decisions, island, amount) + work_list(bank, decisions, island).sum(amount)
}
