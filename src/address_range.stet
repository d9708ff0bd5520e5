// Reads an address range with Python's ipaddress, and refuses those that it would only guess at.
import ./bank { Span }
import ./ip_parser { IpParser, Reading }

pub data Range { text: Text, span: Span }

pub type RangeError =
  | not_a_range
  | no_mask
  | wildcard_mask(read_as: Text)
  | host_bits(network: Text)

pub fn read_range(text: Str) -> Range {
  reading = IpParser.parse(text) else fail RangeError.not_a_range

  // ipaddress takes a bare address for one host, which would hide the rest of its network.
  (_, some(mask)) = text.cut('/') else fail RangeError.no_mask
  if is_wildcard(mask, reading) { fail RangeError.wildcard_mask(reading.network) }
  if reading.address != reading.first { fail RangeError.host_bits(reading.network) }
  Range { text: reading.network, span: Span { first: reading.first, last: reading.last } }
}

// ipaddress silently inverts a mask such as 0.0.0.255, so its netmask differs from what was
// written. Two masks are valid both ways, with opposite meanings, and it takes both as netmasks.
// Each is refused where it's likelier to have come from an access list.
fn is_wildcard(mask: Str, reading: Reading) -> Bool {
  is_inverted = mask.has('.') and mask != reading.netmask
  means_one_host = mask == "0.0.0.0"
  means_any_host = mask == "255.255.255.255" and reading.network == "0.0.0.0/32"
  is_inverted or means_one_host or means_any_host
}

pub fn RangeError.message(self) -> Text {
  match self {
    :not_a_range => "isn't an address range, such as 10.1.0.0/24 or 10.1.0.0/255.255.255.0"
    :no_mask => "has no prefix length or netmask"
    :wildcard_mask(read_as) =>
      "has a wildcard mask, which Python would read as {read_as}; write the prefix length you mean"
    :host_bits(network) => "has host bits set; its network is {network}"
  }
}
