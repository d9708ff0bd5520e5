// Small banks for the tests.
import ./bank { Bank, Island, Network, Rupiah, Span }

pub fn network(
  first: Int,
  last: Int,
  island: Size = 0,
  devices: Size = 1,
  is_fixed: Bool = false,
  zones: [Int] = [],
) -> Network {
  Network {
    branch: "branch",
    name: "lan",
    island,
    range: "{first}-{last}",
    span: Span { first, last },
    devices,
    is_fixed,
    zones: copy zones,
  }
}

pub fn bank_of(travel_costs: [Rupiah], networks: [Network], device_cost: Rupiah = 1) -> Bank {
  islands = travel_costs.map(travel_cost => Island { name: "island", travel_cost })
  Bank { islands, networks: copy networks, device_cost }
}
