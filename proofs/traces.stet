// Terms and lemmas for the proof of trace.

part of shapes

// Whether these are true refusals, each once, and each but the first is blamed by one of them and
// is from an earlier round than the first.
spec fn Report.is_gathered(self, found: [Refusal]) -> Bool {
  found.size > 0
    and (every refusal in found { @is_faithful(refusal) })
    and found.all_distinct(refusal => refusal.subject())
    and every at in 1..found.size {
      found[at].round < found[0].round and any other in found { other.blames(found[at].subject()) }
    }
}

// Whether all that these refusals blame are among them.
spec fn is_closed(found: [Refusal]) -> Bool {
  every refusal in found {
    every subject: (Text, Text) {
      if refusal.blames(subject) {
        any other in found { other.subject() == subject }
      }
    }
  }
}

spec fn lists_all_but_first(seen: Set<(Text, Text)>, found: [Refusal]) -> Bool {
  seen.size == found.size - 1
    and every at in 1..found.size { seen.key_at(at - 1) == found[at].subject() }
}

// Whether seen has all that the first few refusals blame.
spec fn has_blamed_by(seen: Set<(Text, Text)>, found: [Refusal], count: Int) -> Bool {
  count <= found.size and every at in 0..count {
    every subject: (Text, Text) {
      if found[at].blames(subject) { seen.has(subject) }
    }
  }
}

proof fn blamed_was_refused_earlier(report: Report, refusal: Refusal, subject: (Text, Text)) {
  require report.is_faithful(refusal), refusal.blames(subject)
  claim report.records.has(subject.0) and report.schema.shapes.has(subject.1)
  claim not report.had_shape(subject.0, subject.1, refusal.round)
}

proof fn blame_goes_to_earlier_rounds(report: Report, refusal: Refusal, other: Refusal) {
  require report.is_faithful(refusal), report.is_faithful(other), refusal.blames(other.subject())
  claim other.round < refusal.round

  blamed_was_refused_earlier(report, refusal, other.subject())
}

proof fn one_round_each(report: Report, one: Refusal, other: Refusal) {
  require report.is_faithful(one), report.is_faithful(other)
  claim if one.subject() == other.subject() { one.round == other.round }
}

proof fn gathering_goes_on(report: Report, found: [Refusal], at: Int, next: Refusal) {
  require report.is_gathered(found), 0 <= at < found.size
  require report.is_faithful(next), found[at].blames(next.subject())
  require every other in 1..found.size { found[other].subject() != next.subject() }
  claim report.is_gathered(found + [next])

  blame_goes_to_earlier_rounds(report, found[at], next)
  one_round_each(report, found[0], next)
}

// Each refusal is of a different candidate, so the search runs out of them.
proof fn gathered_are_few(report: Report, found: [Refusal]) {
  require report.is_gathered(found)
  claim found.size <= report.rounds.size

  pigeonhole_in_range(found, refusal => report.number(refusal), 0, report.rounds.size)
}

proof fn sorting_puts_blame_in_order(report: Report, found: [Refusal], trace: [Refusal]) {
  require report.is_gathered(found), is_closed(found)
  require is_permutation(trace, found), has_later_rounds_first(trace)
  claim trace.size > 0 and identical(trace[0], found[0])
  claim every refusal in trace { report.is_faithful(refusal) }
  claim trace.all_distinct(refusal => refusal.subject())
  claim has_blamed_further_down(trace)
  claim has_only_blamed(trace)

  prove every one in trace {
    every other in trace {
      if one.blames(other.subject()) { other.round < one.round }
    }
  } by {
    blame_goes_to_earlier_rounds(report, one, other)
  }
}
