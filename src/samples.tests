// Small banks for the tests.
import ./bank { Network, Span }

pub fn network(
  first: Int,
  last: Int,
  island: Size = 0,
  devices: Size = 1,
  is_fixed: Bool = false,
  zones: [Int] = [],
) -> Network {
  Network {
    branch: "branch",
    name: "lan",
    island,
    range: "{first}-{last}",
    span: Span { first, last },
    devices,
    is_fixed,
    zones: copy zones,
  }
}
