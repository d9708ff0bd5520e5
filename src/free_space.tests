import ./address_range { read_range }

// Asks for a block of each range's family and length in turn, and expects that range.
fn FreeSpace.expect_blocks(edit self, ranges: Str) {
  for word in ranges.words() {
    range = read_range(word)
    block = @take_block(range.prefix)
    expect block == range.span
  }
}

fn FreeSpace.expect_no_room(edit self, family: Family, length: Int) {
  block = @take_block(Prefix { family, length })
  expect block is none
}

fn space_of(pool: Str, taken: Str = "") -> FreeSpace {
  FreeSpace(pools.read(pool), taken.words().map(word => read_range(word).span))
}

test "a block has no host bits, and what it steps over is still handed out" {
  var space = space_of("10.0.0.0/21", taken: "10.0.2.128/25 10.0.0.0/23 10.0.0.0/24")
  space.expect_blocks("10.0.4.0/23 10.0.3.0/24 10.0.6.0/24 10.0.2.0/25 10.0.7.0/25 10.0.7.128/25")
  space.expect_no_room(:ipv4, 32)
}

test "the pool's ranges are tried as they were listed, and only those of the same family" {
  var space = space_of("fd00::/120 172.20.0.0/25 10.64.0.0/24 10.0.0.0/26")
  space.expect_blocks("10.64.0.0/24 172.20.0.0/26 172.20.0.64/26 10.0.0.0/26")
  space.expect_no_room(:ipv4, 26)
  space.expect_blocks("fd00::/122")
}

test "a block doesn't straddle two of the pool's ranges" {
  var space = space_of("10.0.0.0/25 10.0.0.128/25")
  space.expect_no_room(:ipv4, 24)
}

test "a range that's written as IPv6 takes the IPv4 addresses that it stands for" {
  var space = space_of("10.64.0.0/16", taken: each("::/0", "::ffff:10.0.0.0/104"))
  space.expect_no_room(:ipv4, 32)
}

test "the largest blocks are handed out" {
  var space = space_of("8000::/1 0.0.0.0/0")
  space.expect_no_room(:ipv6, 0)
  space.expect_blocks("8000::/1 0.0.0.0/0")
  space.expect_no_room(:ipv6, 128)
}

test "the first and the last address are handed out" {
  top = "ffff:ffff:ffff:ffff:ffff:ffff:ffff"
  var space = space_of("{top}:fffe/127 ::/127")
  space.expect_no_room(:ipv6, each(0, 1, 2, 64, 126))
  space.expect_blocks("{top}:fffe/128 {top}:ffff/128 ::/128 ::1/128")
  space.expect_no_room(:ipv6, 128)
}
