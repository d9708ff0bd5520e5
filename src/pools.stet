// Reads the pool, which is the addresses that may be handed out.
import unicode
import ./address_range { Range, RangeError }
import ./bank { Span, is_inside, overlap }
import ./prefixes { Family }

// The ranges are in the order in which they were listed.
pub type Pool { pub readonly ranges: List<Range> }
  claim every j in 0..@ranges.size {
    every i in 0..j { not overlap(@ranges[i].span, @ranges[j].span) }
  }

// The span is inside one of the pool's ranges of that family.
pub spec fn Pool.holds(self, family: Family, span: Span) -> Bool {
  any range in @ranges {
    range.prefix.family == family and is_inside(span, range.span)
  }
}

pub type PoolError =
  | empty
  | bad_range(written: Text, error: RangeError)
  | overlapping(earlier: Text, later: Text)
  | stands_for_ipv4(written: Text)

pub fn read(list: Str) -> Pool {
  var ranges = List<Range>()
  for word in unicode.words(list.replace(",", " ")) {
    range = address_range.read_range(word) catch e { fail PoolError.bad_range(word, e) }
    if range.prefix.family is :ipv6 and overlap(range.span, address_range.all_of_ipv4) {
      fail PoolError.stands_for_ipv4(word)
    }

    if ranges.first_where(other => overlap(other.span, range.span)) is some(earlier) {
      fail PoolError.overlapping(earlier.text, range.text)
    }

    ranges.push(range)
  }

  if ranges.is_empty() { fail PoolError.empty }
  Pool { ranges }
}

pub fn PoolError.message(self) -> Text {
  match self {
    :empty => "has no range"
    :bad_range(written, error) => "range \"{written}\" {error.message()}"
    :overlapping(earlier, later) => "ranges {earlier} and {later} overlap"
    :stands_for_ipv4(written) =>
      "range \"{written}\" overlaps ::ffff:0:0/96, which stands for the IPv4 addresses"
  }
}
