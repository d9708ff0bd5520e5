// The bank's islands and networks, and what it means for two networks to clash.

pub type Rupiah = Int where it >= 0

// The addresses from `first` to `last`, including both, as numbers on one line.
pub data Span { first: i128, last: i128 } where first <= last

pub data Island { name: Text, travel_cost: Rupiah }

pub data Network {
  branch: Text,
  name: Text,
  island: Size,  // A position in the bank's islands.
  range: Text,   // The addresses as they're printed, such as 10.0.0.0/24.
  span: Span,
  devices: Size,
  is_fixed: Bool,
  zones: List<Int>,  // With none, it must communicate with every network.
}

pub data Bank { islands: List<Island>, networks: List<Network>, device_cost: Rupiah }
  where networks.all(network => network.island < islands.size)

spec fn holds(span: Span, address: i128) -> Bool { span.first <= address <= span.last }

pub spec fn is_inside(part: Span, whole: Span) -> Bool {
  whole.first <= part.first and part.last <= whole.last
}

pub fn overlap(a: Span, b: Span) -> Bool {
  claim result == any address: i128 { holds(a, address) and holds(b, address) }

  spec first = max(a.first, b.first)
  prove if a.first <= b.last and b.first <= a.last { holds(a, first) and holds(b, first) }
  a.first <= b.last and b.first <= a.last
}

pub fn must_communicate(a: Network, b: Network) -> Bool {
  claim result
    == (a.zones.size == 0 or b.zones.size == 0 or any zone in a.zones { b.zones.has(zone) })

  a.zones.is_empty() or b.zones.is_empty() or a.zones.any(zone => b.zones.has(zone))
}

pub fn clash(a: Network, b: Network) -> Bool {
  claim result
    == (must_communicate(a, b)
      and any address: i128 { holds(a.span, address) and holds(b.span, address) })

  overlap(a.span, b.span) and must_communicate(a, b)
}

// Whether the dearest plan's total fits in an Int. Every other sum of costs or devices then does.
pub fn Bank.has_countable_costs(self) -> Bool {
  spec all_devices = @networks.sum(network => network.devices)
  spec dearest = @islands.sum(island => island.travel_cost) + all_devices * @device_cost
  claim result == (all_devices < 1 << 63 and dearest < 1 << 63)

  devices = Int.of(@networks.sum(network => i128(network.devices))) else return false
  travel = @islands.sum(island => i128(island.travel_cost))
  travel + i128(devices) * @device_cost <= Int.max_value()
}
