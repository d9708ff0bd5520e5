// If a change finds no room, then no other way of handing out the pool serves its whole family.
//
// Call the requests of its family that are at least as large its peers, itself included. Any
// address that another way gives to a peer lies in a block of the unserved size, which one of our
// peers must have taken. So our peers have at least as many addresses as theirs, though ours lack a
// range.
part of new_ranges

// Every block that suits the network at `at` is in use for a prefix that's no longer.
spec fn Demand.is_crowded_out(self, spans: [Span?], at: Int) -> Bool {
  spans.size == @requests.size and 0 <= at < spans.size and every span: Span {
    if @suits(at, span) {
      any other in 0..spans.size {
        spans[other] is some(given)
          and overlap(span, given)
          and @requests[other].prefix.length <= @requests[at].prefix.length
      }
    }
  }
}

// Just the spans of the peers of `at`.
spec fn Demand.peer_spans(self, spans: [Span?], at: Int) -> [Span?] {
  require spans.size == @requests.size, 0 <= at < spans.size
  claim result.size == spans.size
  claim every other in 0..spans.size {
    result[other]
      == if is_peer(@requests[at].prefix, @requests[other].prefix) { spans[other] } else { none }
  }

  range_list(0, spans.size).map(other => {
    if is_peer(@requests[at].prefix, @requests[other].prefix) { spans[other] } else { none }
  })
}

spec fn is_peer(unserved: Prefix, other: Prefix) -> Bool {
  other.family == unserved.family and other.length <= unserved.length
}

proof fn no_other_way(demand: Demand, ours: [Span?], theirs: [Span?], at: Int) {
  require demand.allows(ours), demand.is_crowded_out(ours, at), demand.changes.has(at)
  require ours[at] is none, demand.allows(theirs)
  claim not demand.is_met(theirs, demand.requests[at].prefix.family)

  if not demand.is_met(theirs, demand.requests[at].prefix.family) { return }
  our_peers = demand.peer_spans(ours, at)
  their_peers = demand.peer_spans(theirs, at)
  prove every address: i128 {
    every peer in 0..ours.size {
      if covers(their_peers[peer], address) { is_used(our_peers, address) }
    }
  } by {
    a_peer_took_it(demand, ours, theirs, at, peer, address)
  }

  end = Int(1) << 127
  covering_takes_as_many(their_peers, our_peers, end)
  prove every peer in 0..ours.size {
    size_below(our_peers[peer], end) <= size_below(their_peers[peer], end)
  }

  // This is the contradiction: no peer of ours has more addresses than theirs, and one has fewer.
  prove size_below(our_peers[at], end) < size_below(their_peers[at], end)
}

proof fn a_peer_took_it(
  demand: Demand,
  ours: [Span?],
  theirs: [Span?],
  at: Int,
  peer: Int,
  address: i128,
) {
  require demand.allows(ours), demand.is_crowded_out(ours, at), demand.allows(theirs)
  require 0 <= peer < theirs.size, covers(demand.peer_spans(theirs, at)[peer], address)
  claim is_used(demand.peer_spans(ours, at), address)

  prefix = demand.requests[at].prefix
  block = block_holding(prefix, address)
  if theirs[peer] is some(outer) {
    prefixes.blocks_nest(prefix, block, demand.requests[peer].prefix, outer)
  }

  prove demand.suits(at, block)
  prove every other in 0..ours.size {
    if ours[other] is some(given)
        and overlap(block, given)
        and demand.requests[other].prefix.length <= prefix.length {
      covers(demand.peer_spans(ours, at)[other], address)
    }
  } by {
    // The pool's ranges don't overlap, so an address has just one family.
    prove demand.requests[other].prefix.family == prefix.family
    if ours[other] is some(taken) {
      prefixes.blocks_nest(prefix, block, demand.requests[other].prefix, taken)
    }
  }
}

spec fn block_holding(prefix: Prefix, address: i128) -> Span {
  opaque

  claim prefix.has_block(result) and result.first <= address <= result.last

  size = 1 << prefix.host_bits()
  proof shift_of_sum(128 - prefix.host_bits(), prefix.host_bits())
  first = i128.min_value()
    + rounded_down(address - i128.min_value(), size, 1 << (128 - prefix.host_bits()))
  Span { first, last: first + size - 1 }
}

// The start of the one among `count` blocks that has `offset`.
spec fn rounded_down(offset: Int, size: Int, count: Int) -> Int {
  opaque

  require size > 0, 0 <= offset < count * size
  claim result % size == 0 and 0 <= result <= offset < result + size <= count * size

  prove offset / size + 1 <= count

  offset / size * size
}

spec fn covers(span: Span?, address: Int) -> Bool {
  span is some(given) and given.first <= address <= given.last
}

spec fn is_used(spans: [Span?], address: Int) -> Bool {
  any at in 0..spans.size { covers(spans[at], address) }
}

// How many of its addresses are below `limit`.
spec fn size_below(span: Span?, limit: Int) -> Int {
  given = span else return 0
  max(min(limit, given.last + 1) - given.first, 0)
}

spec fn total_below(spans: [Span?], limit: Int) -> Int {
  spans.sum(span => size_below(span, limit))
}

// This goes up through the addresses, each of which `inner` counts at most once.
proof fn covering_takes_as_many(inner: [Span?], outer: [Span?], limit: Int) {
  require share_no_address(inner)
  require every address: i128 {
    if is_used(inner, address) { is_used(outer, address) }
  }

  decreases limit - i128.min_value()
  claim total_below(inner, limit) <= total_below(outer, limit)

  if limit <= i128.min_value() { return }

  covering_takes_as_many(inner, outer, limit - 1)
  one_more_address(inner, limit - 1)
  one_more_address(outer, limit - 1)
}

proof fn one_more_address(spans: [Span?], address: Int) {
  decreases spans.size

  spec added = total_below(spans, address + 1) - total_below(spans, address)
  claim if is_used(spans, address) { added >= 1 } else { added == 0 }
  claim if share_no_address(spans) { added <= 1 }

  if spans.size > 0 { one_more_address(spans[..spans.size - 1], address) }
}
