// Decides what happens to each network. A search may propose which ones to keep, but the rules are
// enforced here, so a poor proposal can only make the plan cost more.
import ./bank { Network, clash }

// `because_of` is the position of a network that stays, and that this one clashes with.
pub type Decision = keep | renumber(because_of: Size)

// Two networks, by their positions.
pub data Pair { first: Size, second: Size }

// Keeps the fixed networks, then each of `preferred` that fits, and then any other that fits.
pub fn decide(networks: [Network], preferred: [Size]) -> List<Decision> {
  require preferred.all(at => at < networks.size)
  claim result.size == networks.size

  // Unchanged networks don't clash, unless both are fixed.
  claim every i in 0..networks.size {
    every j in 0..networks.size {
      if i != j and result[i] is :keep and result[j] is :keep and clash(networks[i], networks[j]) {
        networks[i].is_fixed and networks[j].is_fixed
      }
    }
  }

  // A fixed network is never chosen.
  claim every i in 0..networks.size {
    if networks[i].is_fixed { result[i] is :keep }
  }

  // Each change is justified by a clash with a network that stays.
  claim every i in 0..networks.size {
    if result[i] is :renumber(other) {
      other < networks.size and result[other] is :keep and clash(networks[i], networks[other])
    }
  }

  var is_kept = networks.map(network => network.is_fixed)
  for at in preferred {
    if obstacle(networks, is_kept, at) is none { is_kept[at] = true }
  }

  var decisions = List<Decision>()
  for at in 0..networks.size {
    invariant is_safe(networks, is_kept) and decisions.size == at
    invariant every i in 0..at { is_kept[i] == (decisions[i] is :keep) }
    invariant every i in 0..at {
      if decisions[i] is :renumber(other) {
        other < networks.size and is_kept[other] and clash(networks[i], networks[other])
      }
    }

    if not is_kept[at] and obstacle(networks, is_kept, at) is some(other) {
      decisions.push(:renumber(other))
    } else {
      is_kept[at] = true
      decisions.push(:keep)
    }
  }

  decisions
}

spec fn is_safe(networks: [Network], is_kept: [Bool]) -> Bool {
  is_kept.size == networks.size
    and (every i in 0..networks.size {
      if networks[i].is_fixed { is_kept[i] }
    })
    and every i in 0..networks.size {
      every j in 0..networks.size {
        if i != j and is_kept[i] and is_kept[j] and clash(networks[i], networks[j]) {
          networks[i].is_fixed and networks[j].is_fixed
        }
      }
    }
}

// Finds a kept network that clashes with the one at `at`. A fixed one comes first, since it shows
// that no plan could avoid the change.
fn obstacle(networks: [Network], is_kept: [Bool], at: Size) -> Size? {
  require is_kept.size == networks.size, at < networks.size
  claim if result is some(other) {
    other < networks.size and is_kept[other] and clash(networks[at], networks[other])
  } else {
    every i in 0..networks.size {
      if is_kept[i] {
        not clash(networks[at], networks[i]) and not clash(networks[i], networks[at])
      }
    }
  }

  var found: Size? = none
  for other, network in networks {
    if is_kept[other] and clash(networks[at], network) {
      if network.is_fixed { return other }
      if found is none { found = other }
    }
  }

  found
}

// Lists the clashes that no plan can resolve.
pub fn fixed_clashes(networks: [Network]) -> List<Pair> {
  claim every pair in result { is_fixed_clash(networks, pair.first, pair.second) }
  claim every i in 0..networks.size {
    every j in 0..networks.size {
      if is_fixed_clash(networks, i, j) { result.has(Pair { first: i, second: j }) }
    }
  }

  var pairs = List<Pair>()
  for first, network in networks {
    if not network.is_fixed { continue }
    for second in first + 1..networks.size {
      if networks[second].is_fixed and clash(network, networks[second]) {
        pairs.push(Pair { first, second })
      }
    }
  }

  pairs
}

spec fn is_fixed_clash(networks: [Network], i: Int, j: Int) -> Bool {
  0 <= i < j < networks.size
    and networks[i].is_fixed
    and networks[j].is_fixed
    and clash(networks[i], networks[j])
}
