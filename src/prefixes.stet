// The kinds and sizes of address ranges. A block is a span of a prefix's size, with no host bits.
import ./bank { Span, is_inside, overlap }

// How a range is written. One that's written as IPv6 is IPv6, even if it stands for IPv4 addresses.
pub table Family | bits: Int {
  ipv4           | 32
  ipv6           | 128
}

pub data Prefix { family: Family, length: Int } where 0 <= length <= family.bits

// The size of range that a network gets if it's renumbered.
pub data Request { prefix: Prefix, has_new_prefix: Bool }

// Such a range is seldom needed, and would take much of the pool.
pub fn Request.is_large_by_default(self) -> Bool {
  not @has_new_prefix and @prefix.family is :ipv4 and @prefix.length <= 16
}

pub fn Prefix.host_bits(self) -> Int {
  claim result + @length == if @family is :ipv4 { 32 } else { 128 }

  @family.bits - @length
}

pub fn Prefix.can_hold(self, devices: Size) -> Bool {
  claim result == match @family {
    :ipv4 if @length <= 30 => devices <= (1 << (32 - @length)) - 2
    :ipv4 => devices <= 1 << (32 - @length)
    :ipv6 => devices <= 1 << (128 - @length)
  }

  // IPv4 reserves a network address and a broadcast address, except in a /31 or a /32.
  reserved = if @family is :ipv4 and @length < 31 { 2 } else { 0 }

  // 2^63 addresses are more than any count of devices.
  @host_bits() >= 63 or devices + reserved <= 1 << @host_bits()
}

// Addresses are numbered from the lowest i128.
pub spec fn Prefix.has_block(self, span: Span) -> Bool {
  opaque

  size = 1 << @host_bits()
  span.last - span.first + 1 == size and (span.first - i128.min_value()) % size == 0
}

// Two blocks only overlap if the larger holds the smaller.
pub proof fn blocks_nest(small: Prefix, inner: Span, large: Prefix, outer: Span) {
  require small.has_block(inner), large.has_block(outer), small.host_bits() <= large.host_bits()
  require overlap(inner, outer)
  claim is_inside(inner, outer)

  multiples_nest(
    inner.first - i128.min_value(),
    outer.first - i128.min_value(),
    1 << small.host_bits(),
    1 << (large.host_bits() - small.host_bits()),
  )
}

proof fn multiples_nest(inner: Int, outer: Int, size: Int, times: Int) {
  require size > 0,
    times > 0,
    inner >= 0,
    outer >= 0,
    inner % size == 0,
    outer % (size * times) == 0
  require inner < outer + size * times, outer < inner + size
  claim outer <= inner and inner + size <= outer + size * times
}

pub fn Prefix.lowest_block_in(self, span: Span) -> Span? {
  claim if result is some(found) { @has_block(found) and is_inside(found, span) }
  claim every other: Span {
    if @has_block(other) and is_inside(other, span) {
      result is some(found) and found.first <= other.first
    }
  }

  var block = @block_around(span.first)
  if block.first < span.first {
    if block.last >= span.last { return none }
    block = @block_around(block.last + 1)
  }

  if block.last <= span.last { block } else { none }
}

// The sizes of an IPv6 /0 and /1 don't fit in an i128, so this never works a size out.
fn Prefix.block_around(self, address: i128) -> Span {
  claim @has_block(result) and result.first <= address <= result.last
  claim every other: Span {
    if @has_block(other) and overlap(other, result) { other == result }
  } by {
    blocks_nest(self, other, self, result)
  }

  host_bits = @host_bits()
  if host_bits == 128 {
    return Span { first: i128.min_value(), last: i128.max_value() }
  }

  proof shift_of_sum(127 - host_bits, host_bits)
  first = (address >> host_bits) << host_bits
  Span { first, last: first + (i128.max_value() >> (127 - host_bits)) }
}
