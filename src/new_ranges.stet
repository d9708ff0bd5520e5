// Gives each renumbered network its new range.
import ./bank { Span }
import ./free_space { FreeSpace }
import ./pools { Pool }
import ./prefixes { Prefix, Request }

// What's asked of the pool.
pub data Demand {
  pool: Pool,
  taken: List<Span>,        // Every range in the sheet.
  requests: List<Request>,  // One for each network.
  changes: List<Size>,      // The networks that are renumbered, in the report's order.
} where changes.all(at => at < requests.size)

pub type Allotment {
  pub readonly demand: Demand,
  pub readonly spans: List<Span?>,  // One for each network: none if it stays, or found no room.
}

pub fn Allotment.new(take demand: Demand) -> Allotment {
  order = demand.changes.sorted_by(at => serving_order(demand.requests[at].prefix))
  var space = FreeSpace(demand.pool, demand.taken)
  var spans = List<Span?>.filled(demand.requests.size, none)
  for at in order {
    if spans[at] is not none { panic("each change is listed once") }
    spans[at] = space.take_block(demand.requests[at].prefix)
  }

  Allotment { demand, spans }
}

// The largest come first, so a small range never breaks up the room for a large one. The families
// share no addresses, and the free space is quickest if it's asked for one prefix at a time.
fn serving_order(prefix: Prefix) -> (Int, Int) { (prefix.length, Int(prefix.family)) }

// How many of the changes got no new range.
pub fn Allotment.unserved(self) -> Size { @demand.changes.count(at => @spans[at] is none) }
