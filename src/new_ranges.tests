import random
import ./address_range { Range, read_range }

// A range among 32 addresses of either family, so that the models can try every address.
fn small_range(most_host_bits: Int, edit rng: random.Rng) -> Range {
  host_bits = rng.between(0, most_host_bits)
  first = rng.below(32 >> host_bits) << host_bits
  if rng.chance(0.7) { return read_range("10.0.0.{first}/{32 - host_bits}") }
  read_range("fd00::{first.hex(1)}/{128 - host_bits}")
}

fn are_apart(a: Span, b: Span) -> Bool { a.last < b.first or b.last < a.first }

fn random_demand(seed: Int) -> Demand {
  var rng = random.new(seed), listed = List<Range>()
  for _ in 0..rng.between(1, 8) {
    range = small_range(5, edit rng)
    if listed.all(other => are_apart(other.span, range.span)) { listed.push(range) }
  }

  taken = List.filled_by(rng.below(6), _ => small_range(2, edit rng).span)
  requests = List.filled_by(rng.below(9), _ => {
    Request { prefix: small_range(3, edit rng).prefix, has_new_prefix: false }
  })

  var changes = List<Size>.filled_by(requests.size, at => at).filter(_ => rng.chance(0.8))
  rng.shuffle(edit changes)
  Demand { pool: pools.read(listed.map(range => range.text).join(" ")), taken, requests, changes }
}

// The models are written from README.md's rules, and share nothing with the code.
fn model_size(prefix: Prefix) -> Int {
  1 << ((if prefix.family == :ipv4 { 32 } else { 128 }) - prefix.length)
}

// Every free block, by the pool's ranges as they're listed, and from the lowest in each.
fn model_blocks(pool: Pool, taken: [Span], prefix: Prefix) -> List<Span> {
  var blocks = List<Span>()
  for range in pool.ranges {
    if range.text.has('.') != (prefix.family == :ipv4) { continue }
    for offset in 0..32 by model_size(prefix) {
      first = range.span.first + offset
      block = Span { first, last: first + model_size(prefix) - 1 }
      if block.last <= range.span.last and taken.all(span => are_apart(span, block)) {
        blocks.push(block)
      }
    }
  }

  blocks
}

test "each change gets the block that a plain model gives it" (seed: u32) {
  demand = random_demand(seed)
  var taken = copy demand.taken, expected = List<Span?>.filled(demand.requests.size, none)
  for size in [8, 4, 2, 1] {
    for at in demand.changes {
      prefix = demand.requests[at].prefix
      if model_size(prefix) != size { continue }
      blocks = model_blocks(demand.pool, taken, prefix)
      block = blocks.first() else continue
      expected[at] = block
      taken.push(block)
    }
  }

  allotment = Allotment(demand)
  expect allotment.spans == expected
  expect allotment.unserved() == demand.changes.size - (taken.size - demand.taken.size)
}
