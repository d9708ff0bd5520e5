// The kinds and sizes of address ranges.

// How a range is written. One that's written as IPv6 is IPv6, even if it stands for IPv4 addresses.
pub table Family | bits: Int {
  ipv4           | 32
  ipv6           | 128
}

pub data Prefix { family: Family, length: Int } where 0 <= length <= family.bits

// The size of range that a network gets if it's renumbered.
pub data Request { prefix: Prefix, has_new_prefix: Bool }

pub fn Prefix.host_bits(self) -> Int { @family.bits - @length }

pub fn Prefix.can_hold(self, devices: Size) -> Bool {
  // IPv4 reserves a network address and a broadcast address, except in a /31 or a /32.
  reserved = if @family is :ipv4 and @length < 31 { 2 } else { 0 }

  // 2^63 addresses are more than any count of devices.
  @host_bits() >= 63 or devices + reserved <= 1 << @host_bits()
}
