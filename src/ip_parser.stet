// Asks Python's ipaddress how it reads and spells a range. ip_parser.py answers the port.

// Addresses are numbered as in IPv6, where IPv4 is ::ffff:0:0/96, less 2^127 so that they all fit.
pub data Reading {
  network: Text,  // Such as 10.0.0.0/24.
  address: i128,  // The one that was written, which may have host bits set.
  first: i128,
  last: i128,
  prefix_length: Int,
} where first <= last

pub port IpParser {
  // Returns none if the text isn't an address, with or without a mask.
  parse(text: Str) readonly -> Reading?

  // Returns the `network` of the Reading that has this `first` and `prefix_length`.
  spell(first: i128, prefix_length: Int, is_ipv4: Bool) readonly -> Text
}
