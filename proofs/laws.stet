// The inductions behind laws.stet. Each shows that some candidates outlast one round after another.

part of shapes

proof fn count_grows(ids: [Text], fewer: fn(Text) -> Bool, more: fn(Text) -> Bool) {
  require every id in ids {
    if fewer(id) { more(id) }
  }

  claim ids.count(fewer) <= ids.count(more)
}

// A candidate that meets its shape when a round begins is still assumed when the next one does.
proof fn survives_round(report: Report, id: Str, name: Str, round: Int) {
  require report.records.has(id), report.schema.shapes.has(name), report.had_shape(id, name, round)
  require passes_fields(report.records[id], report.schema.shapes[name])
  require every rule in report.schema.shapes[name].link_rules {
    not report.was_short(report.records[id], rule, round)
  }

  claim report.had_shape(id, name, round + 1)

  if not report.had_shape(id, name, round + 1) { refused_broke_a_rule(report, id, name, round) }
}

proof fn group_outlasts(report: Report, group: Set<(Text, Text)>, round: Int) {
  require supports_itself(report, group), round >= 0
  claim every pair in group { report.had_shape(pair.0, pair.1, round) }
  decreases round

  if round == 0 { return }
  group_outlasts(report, group, round - 1)
  prove every pair in group { report.had_shape(pair.0, pair.1, round) } by {
    record = report.records[pair.0]
    prove every rule in report.schema.shapes[pair.1].link_rules {
      not report.was_short(record, rule, round - 1)
    } by {
      count_grows(
        linked(record, rule.label),
        to => group.has((to, rule.shape)),
        to => report.had_shape(to, rule.shape, round - 1),
      )
    }

    survives_round(report, pair.0, pair.1, round - 1)
  }
}

spec fn outlasts(one: Report, other: Report, round: Int) -> Bool {
  every id, _ in one.records {
    every name, _ in one.schema.shapes {
      if one.has_shape(id, name) { other.had_shape(id, name, round) }
    }
  }
}

proof fn verdicts_outlast(one: Report, other: Report, round: Int) {
  require is_repeated_in(one, other), round >= 0
  claim outlasts(one, other, round)
  decreases round

  if round == 0 { return }
  verdicts_outlast(one, other, round - 1)
  prove every id, _ in one.records {
    every name, _ in one.schema.shapes {
      if one.has_shape(id, name) { other.had_shape(id, name, round) }
    }
  } by {
    verdict_survives(one, other, id, name, round - 1)
  }
}

proof fn verdict_survives(one: Report, other: Report, id: Str, name: Str, round: Int) {
  require is_repeated_in(one, other), outlasts(one, other, round), one.has_shape(id, name)
  claim other.had_shape(id, name, round + 1)

  accepted_records_meet_their_shapes(one, id, name)
  record = one.records[id]
  twin = other.records[id]
  prove is_same_record(record, twin)
    and is_same_shape(one.schema.shapes[name], other.schema.shapes[name])
  prove every rule in one.schema.shapes[name].link_rules {
    not other.was_short(twin, rule, round)
  } by {
    prove is_permutation(linked(record, rule.label), linked(twin, rule.label))
    count_grows(
      linked(record, rule.label),
      to => one.has_shape(to, rule.shape),
      to => other.had_shape(to, rule.shape, round),
    )
  }

  survives_round(other, id, name, round)
}
