// The kinds and sizes of address ranges.

// How a range is written. One that's written as IPv6 is IPv6, even if it stands for IPv4 addresses.
pub table Family | bits: Int {
  ipv4           | 32
  ipv6           | 128
}

pub data Prefix { family: Family, length: Int } where 0 <= length <= family.bits
