// Decides what happens to each network. A search may propose which ones to keep, but the rules are
// enforced here, so a poor proposal can only make the plan cost more.
import ./bank { Network, clash }

// `because_of` is the position of a network that stays, and that this one clashes with.
pub type Decision = keep | renumber(because_of: Size)

// Two networks, by their positions.
pub data Pair { first: Size, second: Size }

// Whether the spec allows a plan: it changes no fixed network, and leaves no clash unless both
// networks are fixed.
pub spec fn is_allowed(networks: [Network], decisions: [Decision]) -> Bool {
  is_safe(networks, decisions.map(decision => decision is :keep))
}

// Each change is justified by a clash with a network that stays.
pub spec fn is_justified(networks: [Network], decisions: [Decision]) -> Bool {
  decisions.size == networks.size and every i in 0..networks.size {
    if decisions[i] is :renumber(other) {
      other < networks.size and decisions[other] is :keep and clash(networks[i], networks[other])
    }
  }
}

// Keeps the fixed networks, then each of `preferred` that fits, and then any other that fits.
pub fn decide(networks: [Network], preferred: [Size]) -> List<Decision> {
  require preferred.all(at => at < networks.size)
  claim result.size == networks.size

  // Unchanged networks don't clash, unless both are fixed.
  claim every i in 0..networks.size {
    every j in 0..networks.size {
      if i != j and result[i] is :keep and result[j] is :keep and clash(networks[i], networks[j]) {
        networks[i].is_fixed and networks[j].is_fixed
      }
    }
  }

  // A fixed network is never chosen.
  claim every i in 0..networks.size {
    if networks[i].is_fixed { result[i] is :keep }
  }

  claim is_justified(networks, result)

  // A change names the first fixed network that it clashes with, or else the first that stays.
  claim every i in 0..networks.size {
    every j in 0..networks.size {
      if result[i] is :renumber(other) and result[j] is :keep and clash(networks[i], networks[j]) {
        not is_better_reason(networks, j, other)
      }
    }
  }

  // A proposal that breaks no rule is followed.
  claim if can_all_stay(networks, preferred) {
    every at in preferred { result[at] is :keep }
  }

  is_kept = keep_what_fits(networks, preferred)
  var decisions = List<Decision>()
  for at in 0..networks.size {
    invariant every i in 0..at { is_kept[i] == (decisions[i] is :keep) }
    invariant every i in 0..at {
      if decisions[i] is :renumber(other) { is_reason(networks, is_kept, i, other) }
    }

    if not is_kept[at] and obstacle(networks, is_kept, at) is some(other) {
      decisions.push(:renumber(other))
    } else {
      decisions.push(:keep)
    }
  }

  decisions
}

// These networks don't clash with each other or with a fixed one, unless both are fixed.
pub spec fn can_all_stay(networks: [Network], proposed: [Int]) -> Bool {
  every i in 0..networks.size {
    every j in 0..networks.size {
      if i != j and proposed.has(i) and (proposed.has(j) or networks[j].is_fixed) {
        not clash(networks[i], networks[j]) or (networks[i].is_fixed and networks[j].is_fixed)
      }
    }
  }
}

fn keep_what_fits(networks: [Network], preferred: [Size]) -> List<Bool> {
  require preferred.all(at => at < networks.size)
  claim is_safe(networks, result)
  claim every at in 0..networks.size { result[at] or is_blocked(networks, result, at) }
  claim if can_all_stay(networks, preferred) {
    every at in preferred { result[at] }
  }

  var is_kept = networks.map(network => network.is_fixed)
  for done, at in preferred {
    invariant is_safe(networks, is_kept)
    invariant every i in 0..networks.size {
      not is_kept[i] or networks[i].is_fixed or preferred.has(i)
    }

    invariant if can_all_stay(networks, preferred) {
      every i in 0..done { is_kept[preferred[i]] }
    }

    if fits(networks, is_kept, at) { is_kept[at] = true }
  }

  for at in 0..networks.size {
    // A network that was blocked stays blocked, since none is ever let go.
    invariant every i in 0..at { is_kept[i] or is_blocked(networks, is_kept, i) }

    if not is_kept[at] and fits(networks, is_kept, at) { is_kept[at] = true }
  }

  is_kept
}

fn fits(networks: [Network], is_kept: [Bool], at: Size) -> Bool {
  require is_kept.size == networks.size, at < networks.size
  claim result == not is_blocked(networks, is_kept, at)
  claim every i in 0..networks.size {
    if result and is_kept[i] { not clash(networks[i], networks[at]) }
  }

  for other, network in networks {
    if is_kept[other] and clash(networks[at], network) { return false }
  }

  true
}

spec fn is_blocked(networks: [Network], is_kept: [Bool], at: Int) -> Bool {
  is_kept.size == networks.size
    and 0 <= at < networks.size
    and any other in 0..networks.size { is_kept[other] and clash(networks[at], networks[other]) }
}

spec fn is_safe(networks: [Network], is_kept: [Bool]) -> Bool {
  is_kept.size == networks.size
    and (every i in 0..networks.size {
      if networks[i].is_fixed { is_kept[i] }
    })
    and every i in 0..networks.size {
      every j in 0..networks.size {
        if i != j and is_kept[i] and is_kept[j] and clash(networks[i], networks[j]) {
          networks[i].is_fixed and networks[j].is_fixed
        }
      }
    }
}

// Finds a kept network that clashes with the one at `at`. A fixed one comes first, since it shows
// that no plan could avoid the change.
fn obstacle(networks: [Network], is_kept: [Bool], at: Size) -> Size? {
  require is_kept.size == networks.size, at < networks.size
  claim if result is some(other) {
    is_reason(networks, is_kept, at, other)
  } else {
    not is_blocked(networks, is_kept, at)
  }

  var found: Size? = none
  for other, network in networks {
    invariant if found is some(first) {
      first < other and is_kept[first] and clash(networks[at], networks[first])
    }

    invariant every i in 0..other {
      if is_kept[i] and clash(networks[at], networks[i]) {
        not networks[i].is_fixed and found is some(first) and first <= i
      }
    }

    if is_kept[other] and clash(networks[at], network) {
      if network.is_fixed { return other }
      if found is none { found = other }
    }
  }

  found
}

spec fn is_reason(networks: [Network], is_kept: [Bool], at: Int, reason: Int) -> Bool {
  is_kept.size == networks.size
    and 0 <= at < networks.size
    and 0 <= reason < networks.size
    and is_kept[reason]
    and clash(networks[at], networks[reason])
    and every other in 0..networks.size {
      if is_kept[other] and clash(networks[at], networks[other]) {
        not is_better_reason(networks, other, reason)
      }
    }
}

spec fn is_better_reason(networks: [Network], a: Int, b: Int) -> Bool {
  0 <= a < networks.size
    and 0 <= b < networks.size
    and if networks[a].is_fixed == networks[b].is_fixed { a < b } else { networks[a].is_fixed }
}

// Lists the clashes that no plan can resolve.
pub fn fixed_clashes(networks: [Network]) -> List<Pair> {
  claim every pair in result { is_fixed_clash(networks, pair.first, pair.second) }
  claim every i in 0..networks.size {
    every j in 0..networks.size {
      if is_fixed_clash(networks, i, j) { result.has(Pair { first: i, second: j }) }
    }
  }

  // None is listed twice, since they're in the file's order.
  claim every j in 0..result.size {
    every i in 0..j { comes_before(result[i], result[j].first, result[j].second) }
  }

  var pairs = List<Pair>()
  for first, network in networks {
    if not network.is_fixed { continue }
    for second in first + 1..networks.size {
      if networks[second].is_fixed and clash(network, networks[second]) {
        pairs.push(Pair { first, second })
      }
    }
  }

  pairs
}

spec fn is_fixed_clash(networks: [Network], i: Int, j: Int) -> Bool {
  0 <= i < j < networks.size
    and networks[i].is_fixed
    and networks[j].is_fixed
    and clash(networks[i], networks[j])
}

spec fn comes_before(pair: Pair, first: Int, second: Int) -> Bool {
  pair.first < first or (pair.first == first and pair.second < second)
}
