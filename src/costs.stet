// Groups a plan's work into trips, and adds up what it costs.
import ./bank { Bank }
import ./plan { Decision }

// One visit to an island, to renumber these networks.
pub data Trip { island: Size, networks: List<Size>, devices: Int }

pub data Bill { trips: List<Trip>, travel: Int, effort: Int }

pub fn Bill.total(self) -> Int { @travel + @effort }

pub fn bill(bank: Bank, decisions: [Decision]) -> Bill {
  require decisions.size == bank.networks.size

  // There's one trip to each island that has work, and no other.
  claim result.trips.map(trip => trip.island)
    == range_list(0, bank.islands.size).filter(island => has_work(bank, decisions, island))

  // A trip lists just the work on its island.
  claim every trip in result.trips {
    every at in 0..decisions.size {
      trip.networks.has(at) == is_work(bank, decisions, trip.island, at)
    }
  }

  // An island's travel is paid once if it has work, however much, and otherwise not at all.
  claim result.travel
    == range_list(0, bank.islands.size).sum(island => if has_work(bank, decisions, island) {
      bank.islands[island].travel_cost
    } else {
      0
    })

  // Every device that's renumbered is paid for once.
  claim result.effort
    == bank.device_cost * range_list(0, decisions.size)
      .sum(at => if decisions[at] is :keep { 0 } else { bank.networks[at].devices })

  var trips = List<Trip>(), travel = 0
  for island in 0..bank.islands.size {
    networks = work_on(bank, decisions, island)
    if networks.is_empty() { continue }
    trips.push(Trip { island, networks, devices: networks.sum(at => bank.networks[at].devices) })
    travel += bank.islands[island].travel_cost
  }

  var devices = 0
  for at, decision in decisions {
    if decision is not :keep { devices += bank.networks[at].devices }
  }

  Bill { trips, travel, effort: bank.device_cost * devices }
}

fn work_on(bank: Bank, decisions: [Decision], island: Size) -> List<Size> {
  require decisions.size == bank.networks.size
  claim every at in result { at < decisions.size }
  claim every at in 0..decisions.size { result.has(at) == is_work(bank, decisions, island, at) }
  claim (result.size > 0) == has_work(bank, decisions, island)

  var work = List<Size>()
  for at, network in bank.networks {
    if network.island == island and decisions[at] is not :keep { work.push(at) }
  }

  work
}

spec fn is_work(bank: Bank, decisions: [Decision], island: Int, at: Int) -> Bool {
  0 <= at < decisions.size
    and at < bank.networks.size
    and bank.networks[at].island == island
    and decisions[at] is :renumber(_)
}

spec fn has_work(bank: Bank, decisions: [Decision], island: Int) -> Bool {
  any at in 0..decisions.size { is_work(bank, decisions, island, at) }
}
