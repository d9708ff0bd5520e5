// Keeps track of the pool's free addresses, as blocks are taken from them.
import ./bank { Span, overlap }
import ./pools { Pool }
import ./prefixes { Family, Prefix }

// A run of free addresses in one of the pool's ranges.
data Gap { family: Family, span: Span }

pub type FreeSpace {
  gaps: List<Gap>,  // In the order of the pool's ranges, and from the lowest in each.

  // The first `skipped` gaps have no room for `last_asked`, so asking again needn't go through
  // them.
  last_asked: Prefix?,
  skipped: Size,
}

pub fn FreeSpace.new(pool: Pool, taken: [Span]) -> FreeSpace {
  in_order = taken.sorted_by(span => span.first)
  var gaps = List<Gap>()
  for range in pool.ranges {
    gaps += parts_left(range.span, in_order).map(span => Gap { family: range.prefix.family, span })
  }

  FreeSpace { gaps, last_asked: none, skipped: 0 }
}

// What's left of `whole` without the spans of `taken`, which are in order of their first addresses.
fn parts_left(whole: Span, taken: [Span]) -> List<Span> {
  var parts = List<Span>(), rest = whole
  for span in taken {
    if not overlap(span, rest) { continue }
    if rest.first < span.first { parts.push(Span { first: rest.first, last: span.first - 1 }) }
    if span.last >= rest.last { return parts }
    rest = Span { first: span.last + 1, last: rest.last }
  }

  parts.push(rest)
  parts
}

// Takes the lowest free block in the first of the pool's ranges that has one.
pub fn FreeSpace.take_block(edit self, prefix: Prefix) -> Span? {
  start = if @last_asked == prefix { @skipped } else { 0 }
  found = find_block(@gaps, start, prefix)
  @last_asked = prefix
  (at, block) = found else {
    @skipped = @gaps.size
    return none
  }

  @skipped = at
  Gap { family, span } = @gaps.remove(at)
  if block.last < span.last {
    @gaps.insert(at, Gap { family, span: Span { first: block.last + 1, last: span.last } })
  }

  if span.first < block.first {
    @gaps.insert(at, Gap { family, span: Span { first: span.first, last: block.first - 1 } })
  }

  block
}

// The first gap from `start` on that has a block, and its lowest one.
fn find_block(gaps: [Gap], start: Size, prefix: Prefix) -> (Size, Span)? {
  for at in start..gaps.size {
    if gaps[at].family == prefix.family and prefix.lowest_block_in(gaps[at].span) is some(block) {
      return (at, block)
    }
  }

  none
}
