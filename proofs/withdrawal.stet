// Terms and lemmas for the proof of settle.

part of withdrawal

spec fn are_distinct(candidates: [Size]) -> Bool {
  every later in 0..candidates.size {
    every earlier in 0..later { candidates[earlier] != candidates[later] }
  }
}

// Whether each candidate lists each need just as often as that need lists the candidate.
spec fn is_reverse_index(dependents: [List<Size>], needs: [Need]) -> Bool {
  (every listed in dependents {
    every at in listed { at < needs.size }
  })
    and every candidate in 0..dependents.size {
      every at in 0..needs.size {
        dependents[candidate].count_of(at) == needs[at].targets.count_of(candidate)
      }
    }
}

// How many of a need's targets are among the withdrawn.
spec fn lost(withdrawn: [Size], need: Need) -> Int {
  need.targets.count(target => withdrawn.has(target))
}

spec fn is_short(needs: [Need], support: [Int], candidate: Int) -> Bool {
  support.size == needs.size and any at in 0..needs.size {
    needs[at].owner == candidate and support[at] < needs[at].at_least
  }
}

// Whether failing has the owner of each need that has just fallen short, and only candidates that
// are short.
spec fn lists_newly_short(failing: [Size], needs: [Need], before: [Int], after: [Int]) -> Bool {
  before.size == needs.size
    and after.size == needs.size
    and (every candidate in failing { is_short(needs, after, candidate) })
    and every at, need in needs {
      if after[at] < need.at_least <= before[at] { failing.has(need.owner) }
    }
}

// A round's withdrawals don't change what was assumed when that round, or an earlier one, began.
proof fn causes_are_kept(
  is_flawed: [Bool],
  needs: [Need],
  support: [Int],
  before: [Size?],
  after: [Size?],
  round: Int,
) {
  require all_have_causes(is_flawed, needs, before),
    after.size == before.size,
    support.size == needs.size
  require every entry in before {
    if entry is some(earlier) { earlier < round }
  }

  require every at, need in needs { support[at] == standing(before, need) }
  require every candidate in 0..after.size {
    after[candidate] == before[candidate]
      or (before[candidate] is none
        and after[candidate] is some(now)
        and now == round
        and (is_flawed[candidate] or is_short(needs, support, candidate)))
  }

  claim all_have_causes(is_flawed, needs, after)
}
