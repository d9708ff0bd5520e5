// These call the real ipaddress.
import ./bank { overlap }

fn dotted(bits: Int) -> Text { u32(bits).be_bytes().map(byte => "{byte}").join(".") }

fn share_an_address(a: Str, b: Str) -> Bool { overlap(read_range(a).span, read_range(b).span) }

test "every netmask is read as its prefix length" {
  length = each(1..=32)
  size = 1 << (32 - length)
  range = read_range("128.0.0.0/{dotted((1 << 32) - size)}")
  expect range == read_range("128.0.0.0/{length}") and range.text == "128.0.0.0/{length}"
  expect range.span.last - range.span.first + 1 == size
}

// The list that the claims use has every wildcard mask.
expect wildcard_masks == List.filled_by(32, host_bits => dotted((1 << host_bits) - 1))

test "every wildcard mask is caught" {
  length = each(1..=31)
  mask = dotted((1 << (32 - length)) - 1)
  expect read_range("128.0.0.0/{mask}") fails :wildcard_mask(_)
  expect read_range("128.0.0.1/{mask}") fails :wildcard_mask(_)
}

test "the wildcards for one host and for any, which Python reads as their opposites, are caught" {
  expect read_range("10.1.2.3/0.0.0.0") fails :wildcard_mask("0.0.0.0/0")
  expect read_range("0.0.0.0/255.255.255.255") fails :wildcard_mask("0.0.0.0/32")
}

test "a wildcard mask has no other spelling that gets through" {
  mask = each("000.0.0.255", "0.0.0.0xff", "0.255", "255", "0x000000ff", " 0.0.0.255", "::ff")
  expect read_range("10.0.0.0/{mask}") fails :not_a_range
  expect read_range("fd00::/{mask}") fails :not_a_range
  expect read_range("00.0.0.0/255.255.255.255") fails :not_a_range
}

test "a range that leaves doubt is refused" {
  expect read_range("10.1.0.0") fails :no_mask
  expect read_range("10.1.0.1/24") fails :host_bits("10.1.0.0/24")
  expect read_range("fd00::1/64") fails :host_bits("fd00::/64")
}

test "what isn't a range is refused" {
  text = each("", "lan", "10.0.0.0/33", "010.0.0.0/8", "10.0.0.0/0.255.0.255", "10.0.0.0 0.0.0.255")
  expect read_range(text) fails :not_a_range
}

test "ranges overlap as their addresses do" {
  expect share_an_address("10.0.0.0/8", "10.255.255.255/32")
  expect not share_an_address("10.0.0.0/24", "10.0.1.0/24")
  expect share_an_address("fd00::/48", "FD00:0:0:ffff::/64")
  expect not share_an_address("fd00::/128", "fd00::1/128")
  expect share_an_address("::/0", "ffff:ffff:ffff:ffff:ffff:ffff:ffff:ffff/128")
}

test "IPv4 only overlaps the IPv6 addresses that stand for it" {
  expect not share_an_address("10.0.0.0/8", "::a00:0/104")
  expect share_an_address("10.0.0.0/8", "::ffff:10.1.0.0/112")
}

test "an IPv4 range of any length has just its addresses, private or not" (address: u32) {
  ipv4_start = i128.min_value() + (0xffff << 32)
  for length in 0..=32 {
    size = 1 << (32 - length)
    first = Int(address) / size * size
    expect read_range("{dotted(first)}/{length}").span
      == Span { first: ipv4_start + first, last: ipv4_start + first + size - 1 }
  }
}

test "an IPv6 range of any length has just its addresses, private or not" {
  length = each(3..=128)
  first = i128.min_value() + (i128(0x2000) << 112)
  expect read_range("2000::/{length}").span
    == Span { first, last: first + (i128(1) << (128 - length)) - 1 }
}

test "an IPv6 scope doesn't keep two ranges apart" {
  expect share_an_address("fe80::%eth0/64", "fe80::%eth1.5/64")
}

test "any text is read or refused" (text: Text, mask: Text) {
  _ = read_range("{text}/{mask}") catch _ { return }
}

// This goes by the address's bytes, and shares nothing with the code.
fn model_is_private(first: Int, length: Int) -> Bool {
  match u32(first).be_bytes() {
    [10, _, _, _] => length >= 8
    [172, 16..=31, _, _] => length >= 12
    [192, 168, _, _] => length >= 16
    [100, 64..=127, _, _] => length >= 10
    else => false
  }
}

fn expect_private_as_modeled(address: Int) {
  for length in 0..=32 {
    size = 1 << (32 - length)
    first = address / size * size
    expect read_range("{dotted(first)}/{length}").is_public_ipv4()
      == not model_is_private(first, length)
  }
}

test "a range is private just if it's wholly inside a block, at each block's edges" {
  (a, b) =
    each((10, 0), (11, 0), (172, 16), (172, 32), (192, 168), (192, 169), (100, 64), (100, 128))
  expect_private_as_modeled((a << 24) + (b << 16) - each(0, 1))
}

test "a range is private just if it's wholly inside a block, at any address" (address: u32) {
  expect_private_as_modeled(address)
}

test "other ranges that are reserved aren't private" {
  range = each("127.0.0.0/8", "169.254.0.0/16", "192.0.2.0/24", "198.18.0.0/15", "240.0.0.0/4")
  expect read_range(range).is_public_ipv4()
}

test "a range that's written as IPv6 isn't public IPv4, even if it stands for that" {
  range = each("2001:db8::/32", "fd00::/8", "::/0", "::ffff:192.186.1.0/120", "::ffff:0:0/96")
  expect not read_range(range).is_public_ipv4()
}

test "a block is spelled as it is when it's read" {
  range = read_range(
    each(
      "0.0.0.0/0",
      "10.64.0.0/255.255.0.0",
      "255.255.255.255/32",
      "::/128",
      "::10.0.0.0/120",
      "8000::/1",
      "FD00:0:0:1:0:0:0:0/64",
      "fd00:0:0:1:1:0:0:1/128",
    )
  )
  expect spell(range.span, range.prefix) == range.text
}
