// Terms and lemmas for the proof that an audit's marks on numbered candidates say just what
// meaning.stet says of records and shapes.

part of shapes

spec fn Report.is_marked(self, marks: [Bool], id: Str, name: Str) -> Bool {
  marks.get(number_of(@schema, @records, id, name)) else false
}

spec fn Report.lists_marked(self, refusals: [Refusal], marks: [Bool]) -> Bool {
  marks.size == @rounds.size and every id: Text {
    every name: Text { lists(refusals, id, name) == @is_marked(marks, id, name) }
  }
}

spec fn Report.is_late(self, candidate: Int) -> Bool {
  0 <= candidate < @rounds.size and @rounds[candidate] is some(round) and round > 0
}

spec fn Report.has_late_in_order(self, late: [Size]) -> Bool {
  (every candidate in late { @is_late(candidate) })
    and (every candidate in 0..@rounds.size {
      if @is_late(candidate) { late.has(candidate) }
    })
    and every at in 0..late.size {
      every before in 0..at { (@rounds[late[before]] else 0) <= (@rounds[late[at]] else 0) }
    }
}

spec fn Report.marks_failures(self, marks: [Bool]) -> Bool {
  marks.size == @rounds.size and every candidate, marked in marks {
    marked == @is_failure(@id_at(candidate), @name_at(candidate))
  }
}

spec fn Report.is_inherited_at(self, candidate: Int) -> Bool {
  opaque
  @is_inherited(@id_at(candidate), @name_at(candidate))
}

// Whether the marks are right for the candidates that were refused before a round.
spec fn Report.marks_inherited_before(self, marks: [Bool], round: Int) -> Bool {
  marks.size == @rounds.size and every candidate, marked in marks {
    if not withdrawal.stood(@rounds, candidate, round) { marked == @is_inherited_at(candidate) }
  }
}

spec fn Report.stems_from_a_failure(self, id: Str, name: Str) -> Bool {
  @is_failure(id, name) or @is_inherited(id, name)
}

spec fn Report.is_met_if_excused(self, record: Record, rule: LinkRule, round: Int) -> Bool {
  needed(record, rule) <= linked(record, rule.label).count(to => @is_excused(to, rule.shape, round))
}

proof fn inheritance_goes_by_rules(report: Report, id: Str, name: Str, round: Int) {
  require report.records.has(id), report.schema.shapes.has(name)
  require round >= 0, round_after(report, id, name) == round + 1

  spec record = report.records[id]
  spec shape = report.schema.shapes[name]
  claim report.is_inherited(id, name)
    == (passes_fields(record, shape)
      and every rule in shape.link_rules { report.is_met_if_excused(record, rule, round) })
}

// An inherited refusal broke a rule, which a refused link would have met.
proof fn inherited_has_a_source(report: Report, id: Str, name: Str) {
  require report.is_inherited(id, name)

  spec round = round_after(report, id, name) - 1
  claim report.records.has(id) and report.schema.shapes.has(name)
  claim any rule in report.schema.shapes[name].link_rules {
    report.was_short(report.records[id], rule, round)
      and any to in linked(report.records[id], rule.label) {
        not report.had_shape(to, rule.shape, round)
          and report.records.has(to)
          and report.stems_from_a_failure(to, rule.shape)
      }
  }

  refused_broke_a_rule(report, id, name, round)
  record = report.records[id]

  // Its fields passed, so the rule that it broke is a link rule.
  prove passes_fields(record, report.schema.shapes[name]) and round >= 0
  rules = report.schema.shapes[name].link_rules
  at = rules.find_where(rule => report.was_short(record, rule, round)) else return

  // The rule is met if the excused links count.
  prove report.is_met_if_excused(record, rules[at], round)

  // So one of those hadn't remained.
  excused_has_a_source(report, linked(record, rules[at].label), rules[at].shape, round)
}

proof fn excused_has_a_source(report: Report, ids: [Text], shape: Str, round: Int) {
  require ids.count(to => report.is_excused(to, shape, round))
    > ids.count(to => report.had_shape(to, shape, round))
  claim any to in ids {
    not report.had_shape(to, shape, round)
      and report.records.has(to)
      and report.stems_from_a_failure(to, shape)
  }

  // Otherwise the first count would be no more than the second.
  if every to in ids {
    report.had_shape(to, shape, round) or not report.is_excused(to, shape, round)
  } {
    count_grows(
      ids,
      to => report.is_excused(to, shape, round),
      to => report.had_shape(to, shape, round),
    )
  }
}

proof fn only_late_are_inherited(report: Report) {
  claim every candidate in 0..report.rounds.size {
    if report.is_inherited_at(candidate) { report.is_late(candidate) }
  } by {
    inherited_has_a_source(report, report.id_at(candidate), report.name_at(candidate))
  }
}

// Whether the refusal of a record as a shape blames that of another, going by the rounds alone.
spec fn Report.rests_on(self, id: Str, name: Str, to: Str, target: Str) -> Bool {
  opaque
  record = @records.get(id) else return false
  shape = @schema.shapes.get(name) else return false
  round = round_after(self, id, name) - 1
  @records.has(to) and not @had_shape(to, target, round) and any rule in shape.link_rules {
    rule.shape == target and @was_short(record, rule, round) and linked(record, rule.label).has(to)
  }
}

proof fn short_rules_are_causes(report: Report, refusal: Refusal) {
  require report.is_complete(refusal)
  claim every rule in report.schema.shapes[refusal.shape].link_rules {
    if report.was_short(report.records[refusal.id], rule, refusal.round) {
      any cause in refusal.causes { cause is :shortage(shortage) and shortage.rule == rule }
    }
  }
}

proof fn real_shortage_is_short(report: Report, record: Record, shortage: Shortage, round: Int) {
  require report.is_real_shortage(record, shortage, round)
  claim report.was_short(record, shortage.rule, round)
  claim every to: Text {
    shortage.refused.has(to)
      == (linked(record, shortage.rule.label).has(to)
        and report.records.has(to)
        and not report.had_shape(to, shortage.rule.shape, round))
  }
}

proof fn blame_follows_rounds(report: Report, refusal: Refusal, to: Text, target: Text) {
  require report.is_faithful(refusal)
  claim refusal.blames((to, target)) == report.rests_on(refusal.id, refusal.shape, to, target)

  record = report.records[refusal.id]

  // The refusal has the report's round.
  prove round_after(report, refusal.id, refusal.shape) - 1 == refusal.round

  // Each rule that was short then has its shortage.
  short_rules_are_causes(report, refusal)

  // And each shortage is of such a rule, and lists the links that had been refused.
  prove every cause in refusal.causes {
    if cause is :shortage(shortage) {
      report.was_short(record, shortage.rule, refusal.round)
        and shortage.refused.has(to)
          == (linked(record, shortage.rule.label).has(to)
            and report.records.has(to)
            and not report.had_shape(to, shortage.rule.shape, refusal.round))
    }
  } by {
    if cause is :shortage(shortage) {
      // The refusal is faithful, so the shortage is real.
      real_shortage_is_short(report, record, shortage, refusal.round)
    }
  }
}

spec fn Report.blames_at(self, candidate: Int, other: Int) -> Bool {
  opaque
  @rests_on(@id_at(candidate), @name_at(candidate), @id_at(other), @name_at(other))
}

proof fn blame_goes_back(report: Report, candidate: Int) {
  require 0 <= candidate < report.rounds.size
  claim every other in 0..report.rounds.size {
    if report.blames_at(candidate, other) {
      (report.rounds[other] else 0) < (report.rounds[candidate] else 0)
    }
  }
}

spec fn Report.cites_only_blamed(
  self,
  is_cited: [Bool],
  is_failure: [Bool],
  is_problem: [Bool],
) -> Bool {
  count = @rounds.size
  is_cited.size == count
    and is_failure.size == count
    and is_problem.size == count
    and every other in 0..count {
      if is_cited[other] {
        not is_failure[other] and any candidate in 0..count {
          (is_problem[candidate] or is_cited[candidate]) and @blames_at(candidate, other)
        }
      }
    }
}

// Whether nothing is missing that one of the candidates that are done should cite.
spec fn Report.cites_all_blamed(
  self,
  is_cited: [Bool],
  is_failure: [Bool],
  is_problem: [Bool],
  done: [Size],
) -> Bool {
  count = @rounds.size
  is_cited.size == count
    and is_failure.size == count
    and is_problem.size == count
    and every candidate in done {
      if candidate < count and (is_problem[candidate] or is_cited[candidate]) {
        every other in 0..count {
          if @blames_at(candidate, other) { is_failure[other] or is_cited[other] }
        }
      }
    }
}

proof fn blame_carries_over(
  report: Report,
  refusals: [Refusal],
  marks: [Bool],
  id: Text,
  name: Text,
) {
  require report.gives_in_order(refusals), report.lists_marked(refusals, marks)

  spec other = number_of(report.schema, report.records, id, name)
  claim if any_blames(refusals, id, name) {
    other >= 0
      and any candidate in 0..marks.size { marks[candidate] and report.blames_at(candidate, other) }
  }

  claim every candidate in 0..marks.size {
    if other >= 0 and marks[candidate] and report.blames_at(candidate, other) {
      any_blames(refusals, id, name)
    }
  } by {
    prove lists(refusals, report.id_at(candidate), report.name_at(candidate))
  }

  prove every refusal in refusals {
    refusal.blames((id, name)) == report.rests_on(refusal.id, refusal.shape, id, name)
  } by {
    blame_follows_rounds(report, refusal, id, name)
  }

  prove every refusal in refusals {
    if refusal.blames((id, name)) {
      other >= 0
        and 0 <= report.number(refusal) < marks.size
        and marks[report.number(refusal)]
        and report.blames_at(report.number(refusal), other)
    }
  } by {
    // What's blamed is a record and a shape of the report, so it has a candidate.
    blamed_was_refused_earlier(report, refusal, (id, name))
    numbering_is_one_to_one(report)
  }
}

proof fn citing_carries_over(
  report: Report,
  late: [Size],
  is_failure: [Bool],
  is_problem: [Bool],
  is_cited: [Bool],
  problems: [Refusal],
  cited: [Refusal],
) {
  require report.has_late_in_order(late), report.marks_failures(is_failure)
  require report.cites_only_blamed(is_cited, is_failure, is_problem)
  require report.cites_all_blamed(is_cited, is_failure, is_problem, late)
  require report.gives_in_order(problems), report.lists_marked(problems, is_problem)
  require report.gives_in_order(cited), report.lists_marked(cited, is_cited)
  claim every id: Text {
    every name: Text {
      lists(cited, id, name)
        == (not report.is_failure(id, name)
          and (any_blames(problems, id, name) or any_blames(cited, id, name)))
    }
  } by {
    blame_carries_over(report, problems, is_problem, id, name)
    blame_carries_over(report, cited, is_cited, id, name)
    numbering_is_one_to_one(report)
  }

  prove every candidate in 0..report.rounds.size {
    every other in 0..report.rounds.size {
      if report.blames_at(candidate, other) { late.has(candidate) }
    }
  } by {
    // Blame goes to an earlier round, so none comes from round 0.
    blame_goes_back(report, candidate)
  }
}

proof fn inherited_blames_a_source(report: Report, refusal: Refusal) {
  require report.is_faithful(refusal), report.is_inherited(refusal.id, refusal.shape)
  claim any subject: (Text, Text) {
    refusal.blames(subject) and report.stems_from_a_failure(subject.0, subject.1)
  }

  inherited_has_a_source(report, refusal.id, refusal.shape)
  record = report.records[refusal.id]
  prove round_after(report, refusal.id, refusal.shape) - 1 == refusal.round
  prove every rule in report.schema.shapes[refusal.shape].link_rules {
    every to in linked(record, rule.label) {
      if report.was_short(record, rule, refusal.round)
          and report.records.has(to)
          and not report.had_shape(to, rule.shape, refusal.round) {
        refusal.blames((to, rule.shape))
      }
    }
  } by {
    blame_follows_rounds(report, refusal, to, rule.shape)
  }
}

proof fn trace_reaches_a_problem(report: Report, trace: [Refusal], at: Int) {
  require 0 <= at < trace.size, has_blamed_further_down(trace)
  require every refusal in trace { report.is_faithful(refusal) }
  require report.stems_from_a_failure(trace[at].id, trace[at].shape)
  claim any refusal in trace { report.is_problem(refusal.id, refusal.shape) }
  decreases trace.size - at

  if not report.is_inherited(trace[at].id, trace[at].shape) { return }
  inherited_blames_a_source(report, trace[at])
  prove every below in at + 1..trace.size {
    if report.stems_from_a_failure(trace[below].id, trace[below].shape) {
      any refusal in trace { report.is_problem(refusal.id, refusal.shape) }
    }
  } by {
    trace_reaches_a_problem(report, trace, below)
  }
}

proof fn excused_add_up(report: Report, ids: [Text], shape: Str, round: Int) {
  require round >= 0
  claim ids.count(to => report.is_excused(to, shape, round))
    == ids.filter(id => report.had_shape(id, shape, round)).size
      + ids
        .filter(id => report.records.has(id) and not report.had_shape(id, shape, round))
        .count(id => report.stems_from_a_failure(id, shape))

  last = ids.last() else return
  excused_add_up(report, ids[..ids.size - 1], shape, round)
  prove report.had_shape(last, shape, round)
    or report.is_inherited_before(last, shape, round) == report.is_inherited(last, shape)
}

proof fn shortage_matches_rule(report: Report, record: Record, shortage: Shortage, round: Int) {
  require round >= 0, report.is_real_shortage(record, shortage, round)
  claim would_be_met(report, record, shortage)
    == report.is_met_if_excused(record, shortage.rule, round)

  excused_add_up(report, linked(record, shortage.rule.label), shortage.rule.shape, round)
}

proof fn causes_match_rules(report: Report, refusal: Refusal) {
  require report.is_faithful(refusal)
  claim report.is_inherited(refusal.id, refusal.shape) == every cause in refusal.causes {
    cause is :shortage(shortage) and would_be_met(report, report.records[refusal.id], shortage)
  }

  record = report.records[refusal.id]
  shape = report.schema.shapes[refusal.shape]

  // A broken field is a cause, and each other cause is a real shortage.
  prove passes_fields(record, shape) == every cause in refusal.causes { cause is :shortage(_) }
  prove every cause in refusal.causes {
    if cause is :shortage(shortage) {
      shape.link_rules.has(shortage.rule)
        and report.is_real_shortage(record, shortage, refusal.round)
    }
  }

  // A rule that wasn't short is met, since the links that remained are excused.
  prove every rule in shape.link_rules {
    report.was_short(record, rule, refusal.round)
      or report.is_met_if_excused(record, rule, refusal.round)
  } by {
    excused_add_up(report, linked(record, rule.label), rule.shape, refusal.round)
  }

  prove round_after(report, refusal.id, refusal.shape) - 1 == refusal.round
  prove every cause in refusal.causes {
    if cause is :shortage(shortage) {
      would_be_met(report, record, shortage)
        == report.is_met_if_excused(record, shortage.rule, refusal.round)
    }
  } by {
    if cause is :shortage(shortage) {
      shortage_matches_rule(report, record, shortage, refusal.round)
    }
  }

  short_rules_are_causes(report, refusal)

  // So going by the causes is the same as going by the rules.
  inheritance_goes_by_rules(report, refusal.id, refusal.shape, refusal.round)
}
