// Keeps track of the pool's free addresses, as blocks are taken from them.
import ./bank { Span, is_inside, overlap }
import ./pools { Pool }
import ./prefixes { Family, Prefix }

// A run of free addresses in one of the pool's ranges.
data Gap { family: Family, span: Span }

spec fn Gap.holds(self, family: Family, span: Span) -> Bool {
  @family == family and is_inside(span, @span)
}

spec fn Gap.is_full(self, prefix: Prefix) -> Bool {
  every block: Span {
    not (prefix.has_block(block) and @holds(prefix.family, block))
  }
}

pub type FreeSpace {
  gaps: List<Gap>,  // In the order of the pool's ranges, and from the lowest in each.

  // The first `skipped` gaps have no room for `last_asked`, so asking again needn't go through
  // them.
  last_asked: Prefix?,
  skipped: Size,
}
  claim are_apart(@gaps) and @skipped <= @gaps.size
  claim if @last_asked is some(prefix) {
    every at in 0..@skipped { @gaps[at].is_full(prefix) }
  }

spec fn are_apart(gaps: [Gap]) -> Bool {
  every j in 0..gaps.size {
    every i in 0..j { not overlap(gaps[i].span, gaps[j].span) }
  }
}

pub spec fn FreeSpace.is_free(self, family: Family, span: Span) -> Bool {
  any gap in @gaps { gap.holds(family, span) }
}

pub spec fn avoids(span: Span, taken: [Span]) -> Bool {
  every other in taken { not overlap(span, other) }
}

pub fn FreeSpace.new(pool: Pool, taken: [Span]) -> FreeSpace {
  claim every family: Family {
    every span: Span {
      result.is_free(family, span) == (pool.holds(family, span) and avoids(span, taken))
    }
  }

  in_order = taken.sorted_by(span => span.first)
  var gaps = List<Gap>()
  for done, range in pool.ranges {
    invariant every gap in gaps {
      avoids(gap.span, taken) and any at in 0..done {
        pool.ranges[at].prefix.family == gap.family and is_inside(gap.span, pool.ranges[at].span)
      }
    }

    invariant every at in 0..done {
      every free: Span {
        if is_inside(free, pool.ranges[at].span) and avoids(free, taken) {
          any gap in gaps { gap.holds(pool.ranges[at].prefix.family, free) }
        }
      }
    }

    gaps += parts_left(range.span, in_order).map(span => Gap { family: range.prefix.family, span })
  }

  FreeSpace { gaps, last_asked: none, skipped: 0 }
}

// What's left of `whole` without the spans of `taken`, which are in order of their first addresses.
fn parts_left(whole: Span, taken: [Span]) -> List<Span> {
  proved require every j in 0..taken.size {
    every i in 0..j { taken[i].first <= taken[j].first }
  }

  claim every part in result { is_inside(part, whole) and avoids(part, taken) }
  claim every j in 0..result.size {
    every i in 0..j { result[i].last < result[j].first }
  }

  claim every free: Span {
    if is_inside(free, whole) and avoids(free, taken) {
      any part in result { is_inside(free, part) }
    }
  }

  var parts = List<Span>(), rest = whole
  for done, span in taken {
    invariant is_inside(rest, whole) and rest.last == whole.last
    invariant every at in 0..done { not overlap(rest, taken[at]) }

    // No free span is lost or cut in two.
    invariant every free: Span {
      if is_inside(free, whole) and avoids(free, taken) {
        is_inside(free, rest) or any part in parts { is_inside(free, part) }
      }
    }

    if not overlap(span, rest) { continue }
    if rest.first < span.first { parts.push(Span { first: rest.first, last: span.first - 1 }) }
    if span.last >= rest.last { return parts }
    rest = Span { first: span.last + 1, last: rest.last }
  }

  parts.push(rest)
  parts
}

// Takes the lowest free block in the first of the pool's ranges that has one.
pub fn FreeSpace.take_block(edit self, prefix: Prefix) -> Span? {
  claim if result is some(taken) {
    prefix.has_block(taken) and (old self).is_free(prefix.family, taken)
  } else {
    every other: Span {
      not (prefix.has_block(other) and (old self).is_free(prefix.family, other))
    }
  }

  claim every kind: Family {
    every other: Span {
      @is_free(kind, other)
        == ((old self).is_free(kind, other)
          and not (result is some(taken) and overlap(other, taken)))
    }
  }

  start = if @last_asked == prefix { @skipped } else { 0 }
  found = find_block(@gaps, start, prefix)
  @last_asked = prefix
  (at, block) = found else {
    @skipped = @gaps.size
    return none
  }

  @skipped = at
  cut_out(edit @gaps, at, block)
  block
}

// Replaces the gap at `at` with what's left of it on either side of the block.
fn cut_out(edit gaps: List<Gap>, at: Size, block: Span) {
  proved require are_apart(gaps), at < gaps.size, is_inside(block, gaps[at].span)
  claim are_apart(gaps) and at <= gaps.size
  claim every earlier in 0..at { gaps[earlier] == (old gaps)[earlier] }
  claim every gap in gaps {
    not overlap(gap.span, block) and any whole in old gaps { whole.holds(gap.family, gap.span) }
  }

  claim every i in 0..(old gaps).size {
    every free: Span {
      if is_inside(free, (old gaps)[i].span) and not overlap(free, block) {
        any gap in gaps { gap.holds((old gaps)[i].family, free) }
      }
    }
  }

  Gap { family, span } = gaps.remove(at)
  if block.last < span.last {
    gaps.insert(at, Gap { family, span: Span { first: block.last + 1, last: span.last } })
  }

  if span.first < block.first {
    gaps.insert(at, Gap { family, span: Span { first: span.first, last: block.first - 1 } })
  }

  spec added = gaps.size - (old gaps).size
  prove every i in at + 1..(old gaps).size { gaps[i + added] == (old gaps)[i] }
  prove every free: Span {
    if is_inside(free, span) and not overlap(free, block) {
      gaps[if free.last < block.first { at } else { at + added }].holds(family, free)
    }
  }
}

// The first gap from `start` on that has a block, and its lowest one.
fn find_block(gaps: [Gap], start: Size, prefix: Prefix) -> (Size, Span)? {
  claim if result is some((at, block)) {
    start <= at < gaps.size
      and prefix.has_block(block)
      and gaps[at].holds(prefix.family, block)
      and every earlier in start..at { gaps[earlier].is_full(prefix) }
  } else {
    every at in start..gaps.size { gaps[at].is_full(prefix) }
  }

  for at in start..gaps.size {
    if gaps[at].family == prefix.family and prefix.lowest_block_in(gaps[at].span) is some(block) {
      return (at, block)
    }
  }

  none
}
