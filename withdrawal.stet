// Assumes that every candidate conforms, and then withdraws that assumption in rounds until nothing
// changes. Candidates are only numbers here, and this module knows nothing of records or shapes.
//
// A round judges each candidate by what was assumed when the round began. So the order within a
// round can't matter, and a withdrawal only ever rests on those of earlier rounds.

// The owner needs at least this many of the targets to conform.
pub data Need { owner: Size, at_least: Size, targets: List<Size> }

// Returns the round in which each candidate is withdrawn, or none for one that conforms. A flawed
// candidate is withdrawn in round 0, whatever it links to.
//
// Each target of each need is discounted at most once, so the time is linear in the input's size.
pub fn settle(is_flawed: [Bool], needs: [Need]) -> List<Size?> {
  dependents = dependents_of(is_flawed.size, needs)
  var rounds: List<Size?> = List.filled(is_flawed.size, none)
  var support = needs.map(need => need.targets.size)
  var failing = failing_at_once(is_flawed, needs), round = 0
  while not failing.is_empty() {
    withdrawn = withdraw(edit rounds, failing, round)
    failing = discount(edit support, withdrawn, needs, dependents)
    round += 1
  }

  rounds
}

// For each candidate, lists the needs that have it as a target.
fn dependents_of(count: Size, needs: [Need]) -> List<List<Size>> {
  var dependents = List.filled(count, List<Size>())
  for at, need in needs {
    for target in need.targets { dependents[target].push(at) }
  }

  dependents
}

// Returns the candidates that fail even while all the others are assumed to conform.
fn failing_at_once(is_flawed: [Bool], needs: [Need]) -> List<Size> {
  var failing = List<Size>()
  for candidate, flawed in is_flawed {
    if flawed { failing.push(candidate) }
  }

  for need in needs {
    if need.targets.size < need.at_least { failing.push(need.owner) }
  }

  failing
}

// Withdraws the failing candidates that are still assumed, and returns each of those once.
fn withdraw(edit rounds: [Size?], failing: [Size], round: Size) -> List<Size> {
  var withdrawn = List<Size>()
  for candidate in failing {
    if rounds[candidate] is none {
      rounds[candidate] = round
      withdrawn.push(candidate)
    }
  }

  withdrawn
}

// Takes the withdrawn candidates out of each need's support, and returns the owners of the needs
// that this leaves short.
fn discount(
  edit support: [Int],
  withdrawn: [Size],
  needs: [Need],
  dependents: [List<Size>],
) -> List<Size> {
  var failing = List<Size>()
  for candidate in withdrawn {
    for at in dependents[candidate] {
      support[at] -= 1
      if support[at] == needs[at].at_least - 1 { failing.push(needs[at].owner) }
    }
  }

  failing
}
