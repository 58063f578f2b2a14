fn need(owner: Size, at_least: Size, take targets: List<Size>) -> Need {
  Need { owner, at_least, targets }
}

expect settle([], []) == []

test "a cycle of sound candidates conforms" {
  ring = [need(0, 1, [1]), need(1, 1, [2]), need(2, 1, [0])]
  expect settle([false, false, false], ring) == [none, none, none]
}

test "one flaw goes around a cycle, a round at a time" {
  ring = [need(0, 1, [1]), need(1, 1, [2]), need(2, 1, [0])]
  expect settle([false, false, true], ring) == [2, 1, 0]
}

test "a spare target makes up for a flawed one" {
  expect settle([false, true, false, false], [need(0, 2, [1, 2, 3])]) == [none, 0, none, none]
  expect settle([false, true, true, false], [need(0, 2, [1, 2, 3])]) == [1, 0, 0, none]
}

test "too few targets fail in round 0, and a minimum of 0 never fails" {
  expect settle([false, false], [need(0, 2, [1]), need(1, 0, [0])]) == [0, none]
}

test "a candidate that fails twice over is only discounted once" {
  needs = [need(0, 1, []), need(0, 1, []), need(1, 1, [0, 2])]
  expect settle([true, false, false], needs) == [0, none, none]
}

// Judges every candidate afresh in every round.
fn plain_settle(is_flawed: [Bool], needs: [Need]) -> List<Size?> {
  var rounds: List<Size?> = List.filled(is_flawed.size, none)
  for round in 0..is_flawed.size {
    assumed = rounds.map(withdrawn_in => withdrawn_in is none)
    for candidate, flawed in is_flawed {
      is_short =
        needs.any(n => n.owner == candidate and n.targets.count(t => assumed[t]) < n.at_least)
      if assumed[candidate] and (flawed or is_short) { rounds[candidate] = round }
    }
  }

  rounds
}

type Few = Int where 0 <= it < 6
type Minimum = Int where 0 <= it <= 3

test "agrees with a plain version" (flawed: List<Few>, drawn: List<(Few, Minimum, List<Few>)>) {
  is_flawed = List.filled_by(6, candidate => flawed.has(candidate))
  needs =
    drawn.map(((owner, at_least, targets)) => need(owner, at_least, targets.map(t => Size(t))))
  expect settle(is_flawed, needs) == plain_settle(is_flawed, needs)
}
