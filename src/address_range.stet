// Reads an address range with Python's ipaddress, and refuses those that it would only guess at.
import ./bank { Span }
import ./ip_parser { IpParser, Reading }
import ./prefixes { Family, Prefix }

pub data Range { text: Text, span: Span, prefix: Prefix }

pub type RangeError =
  | not_a_range
  | no_mask
  | wildcard_mask(read_as: Text)
  | host_bits(network: Text)

// The netmasks for the prefix lengths 1 to 32.
const netmasks: List<Text> = List.filled_by(32, host_bits => {
  u32((1 << 32) - (1 << host_bits)).be_bytes().map(byte => "{byte}").join(".")
})

// The wildcard masks for the same lengths. Only the claims use these.
const wildcard_masks: List<Text> = [
  "0.0.0.0", "0.0.0.1", "0.0.0.3", "0.0.0.7",
  "0.0.0.15", "0.0.0.31", "0.0.0.63", "0.0.0.127",
  "0.0.0.255", "0.0.1.255", "0.0.3.255", "0.0.7.255",
  "0.0.15.255", "0.0.31.255", "0.0.63.255", "0.0.127.255",
  "0.0.255.255", "0.1.255.255", "0.3.255.255", "0.7.255.255",
  "0.15.255.255", "0.31.255.255", "0.63.255.255", "0.127.255.255",
  "0.255.255.255", "1.255.255.255", "3.255.255.255", "7.255.255.255",
  "15.255.255.255", "31.255.255.255", "63.255.255.255", "127.255.255.255",
]

pub fn read_range(text: Str) -> Range {
  spec written_mask = text.cut('/').1

  // A wildcard mask is refused, whatever Python makes of it. So is a range with no mask.
  claim if succeeds {
    written_mask is some(written) and every wildcard in wildcard_masks { written != wildcard }
  }

  // The last wildcard, for any host, is also the netmask for one. It's refused after 0.0.0.0.
  claim if text == "0.0.0.0/255.255.255.255" { fails }

  // A range is just what Python read, and has no host bits.
  claim if succeeds {
    any IpParser.parse(asked) returned some(answer) {
      asked == text
        and result.text == answer.network
        and answer.address == answer.first
        and result.span.first == answer.first
        and result.span.last == answer.last
    }
  }

  // A prefix length is accepted, if Python reads the range and finds no host bits.
  claim if fails and written_mask is some(length) and not length.has('.') {
    any IpParser.parse(asked) returned answer {
      asked == text and if answer is some(read) { read.address != read.first } else { true }
    }
  }

  reading = IpParser.parse(text) else fail RangeError.not_a_range

  // ipaddress takes a bare address for one host, which would hide the rest of its network.
  (_, some(mask)) = text.cut('/') else fail RangeError.no_mask
  if is_wildcard(text, mask) { fail RangeError.wildcard_mask(reading.network) }
  if reading.address != reading.first { fail RangeError.host_bits(reading.network) }

  // Only the text tells an IPv4 range from its IPv6 form.
  family: Family = if reading.network.has(':') { :ipv6 } else { :ipv4 }
  Range {
    text: reading.network,
    span: Span { first: reading.first, last: reading.last },
    prefix: Prefix { family, length: reading.prefix_length },
  }
}

// ipaddress silently inverts a mask such as 0.0.0.255. Two masks are valid both ways, with opposite
// meanings, and it takes both as netmasks. Each is refused where it's likelier to have come from an
// access list: 0.0.0.0 always, and 255.255.255.255 where it would mean any host.
fn is_wildcard(range: Str, mask: Str) -> Bool {
  is_netmask = netmasks.any(netmask => netmask == mask)
  (mask.has('.') and not is_netmask) or range == "0.0.0.0/255.255.255.255"
}

// Whether it's an address and a mask, even ones that read_range would refuse.
pub fn is_written_as_range(text: Str) -> Bool { text.has('/') and IpParser.parse(text) is not none }

// Spells a block as if it had been read.
pub fn spell(block: Span, prefix: Prefix) -> Text {
  IpParser.spell(block.first, prefix.length, is_ipv4: prefix.family is :ipv4)
}

pub const all_of_ipv4: Span = ipv4_block(0, 0, length: 0)

const private_blocks: List<Span> = [
  ipv4_block(10, 0, length: 8),
  ipv4_block(172, 16, length: 12),
  ipv4_block(192, 168, length: 16),
  ipv4_block(100, 64, length: 10),
]

// The addresses of a.b.0.0/length, numbered as in a Reading.
fn ipv4_block(a: Int, b: Int, length: Int) -> Span {
  first = i128.min_value() + (0xffff << 32) + (a << 24) + (b << 16)
  Span { first, last: first + (1 << (32 - length)) - 1 }
}

// Whether it's written as IPv4, and isn't wholly inside one private block.
pub fn Range.is_public_ipv4(self) -> Bool {
  @prefix.family is :ipv4
    and not private_blocks.any(block => block.first <= @span.first and @span.last <= block.last)
}

pub fn RangeError.message(self) -> Text {
  match self {
    :not_a_range => "isn't an address range, such as 10.1.0.0/24 or 10.1.0.0/255.255.255.0"
    :no_mask => "has no prefix length or netmask"
    :wildcard_mask(read_as) =>
      "has a wildcard mask, which Python would read as {read_as}; write the prefix length you mean"
    :host_bits(network) => "has host bits set; its network is {network}"
  }
}
