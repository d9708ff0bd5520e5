test "ranges are separated by spaces or commas, and keep their order" {
  separator = each(" ", ",", ", ", " ,,\n", "\t", "\u{a0}")
  list = ["", "172.20.0.0/255.255.0.0", "FD00:0::/8", "10.64.0.0/12", ""].join(separator)
  expect read(list).ranges.map(range => range.text) == ["172.20.0.0/16", "fd00::/8", "10.64.0.0/12"]
}

test "an empty pool is refused" { expect read(each("", " ", " , ")) fails :empty }

test "a range is refused as it would be in a cell" {
  expect read("10.0.0.0/8 lan") fails :bad_range("lan", :not_a_range)
  expect read("10.64.0.0") fails :bad_range(_, :no_mask)
  expect read("10.64.0.0/0.0.255.255") fails :bad_range(_, :wildcard_mask(_))
  expect read("10.64.0.0/8") fails :bad_range(_, :host_bits("10.0.0.0/8"))
}

test "two ranges may touch, but not overlap" {
  expect read("10.0.0.0/24 10.0.1.0/24").ranges.size == 2
  expect read("10.0.0.0/24 10.0.0.0/24") fails :overlapping("10.0.0.0/24", "10.0.0.0/24")
  expect read("10.0.0.9/32 fd00::/8 10.0.0.0/8") fails :overlapping("10.0.0.9/32", "10.0.0.0/8")
  expect read("fd00::/8 fd00:1::/48") fails :overlapping("fd00::/8", "fd00:1::/48")
}

test "an IPv6 range may touch the addresses that stand for IPv4, but not overlap them" {
  expect read("::fffe:0:0/96 0.0.0.0/0 ::1:0:0:0/96").ranges.size == 3
  range = each("::ffff:0:0/96", "::ffff:10.64.0.0/112", "::ffff:ffff:ffff/128", "::/64", "::/0")
  expect read(range) fails :stands_for_ipv4(_)
}
