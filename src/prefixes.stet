// The kinds and sizes of address ranges. A block is a span of a prefix's size, with no host bits.
import ./bank { Span }

// How a range is written. One that's written as IPv6 is IPv6, even if it stands for IPv4 addresses.
pub table Family | bits: Int {
  ipv4           | 32
  ipv6           | 128
}

pub data Prefix { family: Family, length: Int } where 0 <= length <= family.bits

// The size of range that a network gets if it's renumbered.
pub data Request { prefix: Prefix, has_new_prefix: Bool }

// Such a range is seldom needed, and would take much of the pool.
pub fn Request.is_large_by_default(self) -> Bool {
  not @has_new_prefix and @prefix.family is :ipv4 and @prefix.length <= 16
}

pub fn Prefix.host_bits(self) -> Int { @family.bits - @length }

pub fn Prefix.can_hold(self, devices: Size) -> Bool {
  // IPv4 reserves a network address and a broadcast address, except in a /31 or a /32.
  reserved = if @family is :ipv4 and @length < 31 { 2 } else { 0 }

  // 2^63 addresses are more than any count of devices.
  @host_bits() >= 63 or devices + reserved <= 1 << @host_bits()
}

pub fn Prefix.lowest_block_in(self, span: Span) -> Span? {
  var block = @block_around(span.first)
  if block.first < span.first {
    if block.last >= span.last { return none }
    block = @block_around(block.last + 1)
  }

  if block.last <= span.last { block } else { none }
}

// The sizes of an IPv6 /0 and /1 don't fit in an i128, so this never works a size out.
fn Prefix.block_around(self, address: i128) -> Span {
  host_bits = @host_bits()
  if host_bits == 128 {
    return Span { first: i128.min_value(), last: i128.max_value() }
  }

  first = (address >> host_bits) << host_bits
  Span { first, last: first + (i128.max_value() >> (127 - host_bits)) }
}
