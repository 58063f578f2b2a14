// Assumes that every candidate conforms, and then withdraws that assumption in rounds until nothing
// changes. Candidates are only numbers here, and this module knows nothing of records or shapes.
//
// A round judges each candidate by what was assumed when the round began. So the order within a
// round can't matter, and a withdrawal only ever rests on those of earlier rounds.
//
// Nothing here is `pub`. A `proved require` on a `pub` function has to be proved by each importer's
// release, which then proves the claims of all that the program calls in this package.

part proofs/withdrawal

// The owner needs at least this many of the targets to conform.
internal data Need { owner: Size, at_least: Size, targets: List<Size> }

// Returns the round in which each candidate is withdrawn, or none for one that conforms. A flawed
// candidate is withdrawn in round 0, whatever it links to.
//
// Each target of each need is discounted at most once, so the time is linear in the input's size.
internal fn settle(is_flawed: [Bool], needs: [Need]) -> List<Size?> {
  proved require are_within(needs, is_flawed.size)
  claim terminates
  claim result.size == is_flawed.size

  // Those that are left are sound, and meet all their needs among themselves.
  claim every candidate, flawed in is_flawed {
    if flawed { result[candidate] is not none }
  }

  claim every need in needs {
    if result[need.owner] is none { standing(result, need) >= need.at_least }
  }

  // Each of the others has a cause that doesn't depend on its own round, or on a later one.
  claim all_have_causes(is_flawed, needs, result)

  dependents = dependents_of(is_flawed.size, needs)
  var rounds: List<Size?> = List.filled(is_flawed.size, none)
  var support = needs.map(need => need.targets.size)
  var failing = failing_at_once(is_flawed, needs), round = 0
  while not failing.is_empty() {
    // A need's support is the number of its targets that are still assumed.
    invariant every at, need in needs { support[at] == standing(rounds, need) }
    invariant every candidate in failing {
      candidate < rounds.size and (is_flawed[candidate] or is_short(needs, support, candidate))
    }

    invariant every candidate, flawed in is_flawed {
      if flawed { rounds[candidate] is not none or failing.has(candidate) }
    }

    invariant every at, need in needs {
      if support[at] < need.at_least { rounds[need.owner] is not none or failing.has(need.owner) }
    }

    // Every withdrawal so far is from an earlier round.
    invariant every entry in rounds {
      if entry is some(earlier) { earlier < round }
    }

    // Each of them has its cause.
    invariant all_have_causes(is_flawed, needs, rounds)
    decreases rounds.count(entry => entry is none) + Int(not failing.is_empty())

    spec before = rounds
    withdrawn = withdraw(edit rounds, failing, round)
    proof causes_are_kept(is_flawed, needs, support, before, rounds, round)

    failing = discount(edit support, withdrawn, needs, dependents)
    round += 1
  }

  rounds
}

// For each candidate, lists the needs that have it as a target.
fn dependents_of(count: Size, needs: [Need]) -> List<List<Size>> {
  proved require are_within(needs, count)
  claim result.size == count and is_reverse_index(result, needs)

  var dependents = List.filled(count, List<Size>())
  for at, need in needs {
    for done, target in need.targets {
      invariant every listed in dependents {
        every other in listed { other <= at }
      }

      invariant every candidate in 0..count {
        every other in 0..needs.size {
          dependents[candidate].count_of(other)
            == if other < at {
              needs[other].targets.count_of(candidate)
            } else if other == at {
              need.targets[..done].count_of(candidate)
            } else {
              0
            }
        }
      }

      dependents[target].push(at)
    }
  }

  dependents
}

// Returns the candidates that fail even while all the others are assumed to conform.
fn failing_at_once(is_flawed: [Bool], needs: [Need]) -> List<Size> {
  claim every candidate, flawed in is_flawed {
    if flawed { result.has(candidate) }
  }

  claim every need in needs {
    if need.targets.size < need.at_least { result.has(need.owner) }
  }

  claim every candidate in result {
    (candidate < is_flawed.size and is_flawed[candidate]) or any need in needs {
      need.owner == candidate and need.targets.size < need.at_least
    }
  }

  var failing = List<Size>()
  for candidate, flawed in is_flawed {
    if flawed { failing.push(candidate) }
  }

  for need in needs {
    if need.targets.size < need.at_least { failing.push(need.owner) }
  }

  failing
}

// Withdraws the failing candidates that are still assumed, and returns each of those once.
fn withdraw(edit rounds: [Size?], failing: [Size], round: Size) -> List<Size> {
  proved require every candidate in failing { candidate < rounds.size }
  claim are_distinct(result) and every candidate in result { candidate < rounds.size }
  claim every candidate in 0..rounds.size {
    if (old rounds)[candidate] is none and failing.has(candidate) {
      rounds[candidate] == round and result.has(candidate)
    } else {
      rounds[candidate] == (old rounds)[candidate] and not result.has(candidate)
    }
  }

  claim rounds.count(entry => entry is none)
    == (old rounds).count(entry => entry is none) - result.size

  var withdrawn = List<Size>()
  for at, candidate in failing {
    invariant every other in 0..rounds.size {
      if (old rounds)[other] is none and failing[..at].has(other) {
        rounds[other] == round and withdrawn.has(other)
      } else {
        rounds[other] == (old rounds)[other] and not withdrawn.has(other)
      }
    }

    if rounds[candidate] is none {
      rounds[candidate] = round
      withdrawn.push(candidate)
    }
  }

  withdrawn
}

// Takes the withdrawn candidates out of each need's support, and returns the owners of the needs
// that this leaves short.
fn discount(
  edit support: [Int],
  withdrawn: [Size],
  needs: [Need],
  dependents: [List<Size>],
) -> List<Size> {
  proved require support.size == needs.size and is_reverse_index(dependents, needs)
  proved require are_distinct(withdrawn)
    and every candidate in withdrawn { candidate < dependents.size }
  claim every at, need in needs { support[at] == (old support)[at] - lost(withdrawn, need) }
  claim lists_newly_short(result, needs, old support, support)
  claim if withdrawn.is_empty() { result.is_empty() }

  var failing = List<Size>()
  for done, candidate in withdrawn {
    spec before = support
    prove every need in needs {
      lost(withdrawn[..done + 1], need)
        == lost(withdrawn[..done], need) + need.targets.count_of(candidate)
    }

    for told, at in dependents[candidate] {
      invariant every other in 0..needs.size {
        support[other] == before[other] - dependents[candidate][..told].count_of(other)
      }

      invariant lists_newly_short(failing, needs, old support, support)

      support[at] -= 1
      if support[at] == needs[at].at_least - 1 { failing.push(needs[at].owner) }
    }
  }

  failing
}

// The claims of settle are written in these terms.

internal spec fn are_within(needs: [Need], count: Int) -> Bool {
  every need in needs {
    need.owner < count and every target in need.targets { target < count }
  }
}

// Whether a candidate hasn't been withdrawn.
internal spec fn stands(rounds: [Size?], candidate: Int) -> Bool {
  0 <= candidate < rounds.size and rounds[candidate] is none
}

// Whether a candidate was still assumed when a round began.
internal spec fn stood(rounds: [Size?], candidate: Int, round: Int) -> Bool {
  0 <= candidate < rounds.size and not (rounds[candidate] is some(earlier) and earlier < round)
}

internal spec fn standing(rounds: [Size?], need: Need) -> Int {
  need.targets.count(target => stands(rounds, target))
}

internal spec fn standing_at(rounds: [Size?], need: Need, round: Int) -> Int {
  need.targets.count(target => stood(rounds, target, round))
}

internal spec fn all_have_causes(is_flawed: [Bool], needs: [Need], rounds: [Size?]) -> Bool {
  rounds.size == is_flawed.size and every candidate, entry in rounds {
    if entry is some(round) {
      is_flawed[candidate] or any need in needs {
        need.owner == candidate and standing_at(rounds, need, round) < need.at_least
      }
    }
  }
}
