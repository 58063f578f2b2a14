// Terms and lemmas for the proof that the numbered needs say just what the records and shapes do.

part of shapes

// The numbers of the candidates that some ids stand for, leaving out those that dangle.
spec fn numbered(schema: Schema, records: Map<Text, Record>, ids: [Text], shape: Str) -> [Int] {
  ids.filter(id => records.has(id)).map(id => number_of(schema, records, id, shape))
}

spec fn is_need_for(
  schema: Schema,
  records: Map<Text, Record>,
  need: Need,
  record: Record,
  rule: LinkRule,
) -> Bool {
  need.at_least == needed(record, rule)
    and need.targets == numbered(schema, records, linked(record, rule.label), rule.shape)
}

// Whether the owner has a need for each of these rules, and no others.
spec fn has_needs_for(
  schema: Schema,
  records: Map<Text, Record>,
  needs: [Need],
  owner: Int,
  record: Record,
  rules: [LinkRule],
) -> Bool {
  (every rule in rules {
    any need in needs {
      need.owner == owner and is_need_for(schema, records, need, record, rule)
    }
  })
    and every need in needs {
      if need.owner == owner {
        any rule in rules { is_need_for(schema, records, need, record, rule) }
      }
    }
}

// Whether the flaws and the needs say just what the records and shapes do, for as many candidates
// as is_flawed has.
spec fn are_translated(
  schema: Schema,
  records: Map<Text, Record>,
  is_flawed: [Bool],
  needs: [Need],
) -> Bool {
  every id, record in records {
    every name, shape in schema.shapes {
      owner = number_of(schema, records, id, name)
      if is_flawed.get(owner) is some(flawed) {
        flawed == not passes_fields(record, shape)
          and (flawed or has_needs_for(schema, records, needs, owner, record, shape.link_rules))
      }
    }
  }
}

proof fn counts_carry_over(
  schema: Schema,
  records: Map<Text, Record>,
  rounds: [Size?],
  ids: [Text],
  shape: Str,
  round: Int,
) {
  claim numbered(schema, records, ids, shape).count(target => withdrawal.stands(rounds, target))
    == ids.count(to => withdrawal.stands(rounds, number_of(schema, records, to, shape)))
  claim numbered(schema, records, ids, shape)
      .count(target => withdrawal.stood(rounds, target, round))
    == ids.count(to => withdrawal.stood(rounds, number_of(schema, records, to, shape), round))

  last = ids.last() else return
  earlier = ids[..ids.size - 1]
  counts_carry_over(schema, records, rounds, earlier, shape, round)
  prove numbered(schema, records, ids, shape)
    == numbered(schema, records, earlier, shape)
      + if records.has(last) { [number_of(schema, records, last, shape)] } else { [] }
}

proof fn grounds_carry_over(
  schema: Schema,
  records: Map<Text, Record>,
  is_flawed: [Bool],
  needs: [Need],
  rounds: [Size?],
  id: Str,
  name: Str,
) {
  require records.has(id), schema.shapes.has(name)
  require is_flawed.size == records.size * schema.shapes.size, rounds.size == is_flawed.size
  require are_translated(schema, records, is_flawed, needs)
  require every candidate, flawed in is_flawed {
    if flawed { rounds[candidate] is not none }
  }

  require every need in needs {
    if withdrawal.stands(rounds, need.owner) { withdrawal.standing(rounds, need) >= need.at_least }
  }

  require withdrawal.all_have_causes(is_flawed, needs, rounds)
  claim has_grounds(schema, records, rounds, id, name)

  number = number_of(schema, records, id, name)
  record = records[id]
  round = rounds[number] else 0
  prove every need in needs {
    every rule in schema.shapes[name].link_rules {
      if need.owner == number and is_need_for(schema, records, need, record, rule) {
        withdrawal.standing(rounds, need) == linked(record, rule.label)
            .count(to => withdrawal.stands(rounds, number_of(schema, records, to, rule.shape)))
          and withdrawal.standing_at(rounds, need, round) == linked(record, rule.label).count(
            to => withdrawal.stood(rounds, number_of(schema, records, to, rule.shape), round)
          )
      }
    }
  } by {
    counts_carry_over(schema, records, rounds, linked(record, rule.label), rule.shape, round)
  }
}

proof fn refused_broke_a_rule(report: Report, id: Str, name: Str, round: Int) {
  require report.had_shape(id, name, round), not report.had_shape(id, name, round + 1)
  claim not passes_fields(report.records[id], report.schema.shapes[name])
    or any rule in report.schema.shapes[name].link_rules {
      report.was_short(report.records[id], rule, round)
    }

  // Every report has grounds for each of its verdicts.
  prove has_grounds(report.schema, report.records, report.rounds, id, name)
}
