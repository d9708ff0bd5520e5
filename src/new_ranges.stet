// Gives each renumbered network its new range.
import ./bank { Span, overlap }
import ./free_space { FreeSpace, avoids }
import ./pools { Pool }
import ./prefixes { Family, Prefix, Request }

part proofs/new_ranges

// What's asked of the pool.
pub data Demand {
  pool: Pool,
  taken: List<Span>,        // Every range in the networks' file.
  requests: List<Request>,  // One for each network.
  changes: List<Size>,      // The networks that are renumbered, in the report's order.
}

// It's a valid network of the length asked for, inside the pool, and shares no address with the
// networks' file.
spec fn Demand.suits(self, at: Int, span: Span) -> Bool {
  0 <= at < @requests.size
    and @requests[at].prefix.has_block(span)
    and @pool.holds(@requests[at].prefix.family, span)
    and avoids(span, @taken)
}

// Only changes have new ranges, each suits its network, and no two share an address.
spec fn Demand.allows(self, spans: [Span?]) -> Bool {
  spans.size == @requests.size
    and (every at in 0..spans.size {
      if spans[at] is some(span) { @changes.has(at) and @suits(at, span) }
    })
    and share_no_address(spans)
}

spec fn share_no_address(spans: [Span?]) -> Bool {
  every i in 0..spans.size {
    every j in 0..spans.size {
      if i != j and spans[i] is some(a) and spans[j] is some(b) { not overlap(a, b) }
    }
  }
}

// Every change of that family has a new range.
spec fn Demand.is_met(self, spans: [Span?], family: Family) -> Bool {
  spans.size == @requests.size and every at in 0..spans.size {
    if @changes.has(at) and @requests[at].prefix.family == family { spans[at] is not none }
  }
}

// There's a way to fit all of that family's new ranges into the pool's free addresses.
pub spec fn Demand.can_fit(self, family: Family) -> Bool {
  any spans: List<Span?> { @allows(spans) and @is_met(spans, family) }
}

pub type Allotment {
  pub readonly demand: Demand,
  pub readonly spans: List<Span?>,  // One for each network: none if it stays, or found no room.
}
  claim @demand.allows(@spans)
  claim every at in 0..@spans.size {
    if @demand.changes.has(at) and @spans[at] is none {
      not @demand.can_fit(@demand.requests[at].prefix.family)
    }
  }

pub fn Allotment.new(take demand: Demand) -> Allotment {
  claim result.demand == demand

  order = demand.changes.sorted_by(at => serving_order(demand.requests[at].prefix))
  var space = FreeSpace(demand.pool, demand.taken)
  var spans = List<Span?>.filled(demand.requests.size, none)
  for done, at in order {
    invariant every other in 0..spans.size {
      if spans[other] is not none {
        any i in 0..done { order[i] == other }
      }
    }

    invariant every i in 0..done {
      order[i] < spans.size
        and if spans[order[i]] is none { demand.is_crowded_out(spans, order[i]) } else { true }
    }

    invariant every family: Family {
      every span: Span {
        space.is_free(family, span)
          == (demand.pool.holds(family, span)
            and avoids(span, demand.taken)
            and every other in 0..spans.size {
              not (spans[other] is some(given) and overlap(span, given))
            })
      }
    }

    if spans[at] is not none { panic("each change is listed once") }
    spans[at] = space.take_block(demand.requests[at].prefix)
  }

  prove every at in 0..spans.size {
    every other: List<Span?> {
      if demand.changes.has(at) and spans[at] is none and demand.allows(other) {
        not demand.is_met(other, demand.requests[at].prefix.family)
      }
    }
  } by {
    no_other_way(demand, spans, other, at)
  }

  Allotment { demand, spans }
}

// The largest come first, so a small range never breaks up the room for a large one. The families
// share no addresses, and the free space is quickest if it's asked for one prefix at a time.
fn serving_order(prefix: Prefix) -> (Int, Int) { (prefix.length, Int(prefix.family)) }

// How many of the changes got no new range.
pub fn Allotment.unserved(self) -> Size {
  claim (result == 0) == (@demand.can_fit(:ipv4) and @demand.can_fit(:ipv6))

  @demand.changes.count(at => @spans[at] is none)
}
