// Laws that hold for every record and report. None of this is compiled.

part of shapes

// A record that is given a shape really meets it, by the final verdicts on the records it links to.
pub proof fn accepted_records_meet_their_shapes(report: Report, id: Str, name: Str) {
  require report.has_shape(id, name)
  claim report.records.has(id) and report.schema.shapes.has(name)
  claim passes_fields(report.records[id], report.schema.shapes[name])
  claim every rule in report.schema.shapes[name].link_rules {
    linked(report.records[id], rule.label).count(to => report.has_shape(to, rule.shape))
      >= needed(report.records[id], rule)
  }
}

// Where a shape asks for every link, no record that is given it links to a refused or missing one.
pub proof fn no_bad_link_is_accepted(report: Report, id: Str, name: Str, rule: LinkRule) {
  require report.has_shape(id, name), report.schema.shapes[name].link_rules.has(rule)
  require rule.is_for_every_link
  claim every to in linked(report.records[id], rule.label) {
    report.records.has(to) and report.has_shape(to, rule.shape)
  }

  accepted_records_meet_their_shapes(report, id, name)
}

// Pick any pairs of a record and a shape. If each would meet its shape given the others, as those
// in a sound cycle do, then all of them are accepted.
pub proof fn sound_cycles_conform(report: Report, group: Set<(Text, Text)>) {
  require supports_itself(report, group)
  claim every pair in group { report.has_shape(pair.0, pair.1) }

  prove every pair in group { report.has_shape(pair.0, pair.1) } by {
    group_outlasts(report, group, round_after(report, pair.0, pair.1))
  }
}

pub spec fn supports_itself(report: Report, group: Set<(Text, Text)>) -> Bool {
  every pair in group {
    report.records.get(pair.0) is some(record)
      and report.schema.shapes.get(pair.1) is some(shape)
      and passes_fields(record, shape)
      and every rule in shape.link_rules {
        linked(record, rule.label).count(to => group.has((to, rule.shape))) >= needed(record, rule)
      }
  }
}

// Each record that a refusal blames has a refusal of its own, from an earlier round. Rounds start
// at 0, so following the blame can't come back to where it began, and ends at a refusal that blames
// no one.
pub proof fn blame_never_goes_in_a_circle(
  report: Report,
  refusal: Refusal,
  shortage: Shortage,
  blamed: Text,
  next: Refusal,
) {
  require report.bears_out(refusal), shortage.refused.has(blamed)
  require any cause in refusal.causes { cause is :shortage(given) and identical(given, shortage) }

  spec shape = shortage.rule.shape
  claim report.records.has(blamed)
    and report.schema.shapes.has(shape)
    and not report.has_shape(blamed, shape)
  claim if next.id == blamed and next.shape == shape and report.bears_out(next) {
    next.round < refusal.round
  }
}

// Wherever the blame stops, there's a bad field or too few links.
pub proof fn blame_ends_at_a_concrete_cause(report: Report, refusal: Refusal) {
  require report.bears_out(refusal), every subject: (Text, Text) { not refusal.blames(subject) }
  claim report.has_concrete_cause(refusal)

  if refusal.causes[0] is :shortage(shortage) {
    ids = linked(report.records[refusal.id], shortage.rule.label)
    if shortage.refused.first() is some(id) { prove refusal.blames((id, shortage.rule.shape)) }
    count_grows(
      ids,
      id => report.records.has(id),
      id => report.had_shape(id, shortage.rule.shape, refusal.round),
    )
  }
}

// Two reports agree if they were given the same records and shapes, however those were ordered.
pub proof fn order_never_changes_a_verdict(one: Report, other: Report, id: Str, name: Str) {
  require is_repeated_in(one, other), is_repeated_in(other, one)
  claim one.has_shape(id, name) == other.has_shape(id, name)

  verdicts_outlast(one, other, round_after(other, id, name))
  verdicts_outlast(other, one, round_after(one, id, name))
}

// Whether the other report has each of this one's records and shapes, in any order, and with their
// fields, links and rules in any order too.
pub spec fn is_repeated_in(one: Report, other: Report) -> Bool {
  (every id, record in one.records {
    other.records.get(id) is some(twin) and is_same_record(record, twin)
  })
    and every name, shape in one.schema.shapes {
      other.schema.shapes.get(name) is some(twin) and is_same_shape(shape, twin)
    }
}

pub spec fn is_same_record(one: Record, other: Record) -> Bool {
  (every name: Text { identical(one.fields.get(name), other.fields.get(name)) })
    and every label: Text { is_permutation(linked(one, label), linked(other, label)) }
}

pub spec fn is_same_shape(one: Shape, other: Shape) -> Bool {
  is_permutation(one.field_rules, other.field_rules)
    and is_permutation(one.link_rules, other.link_rules)
}

// Two reports agree if their shapes differ only in their selectors.
pub proof fn selectors_never_change_a_verdict(one: Report, other: Report, id: Str, name: Str) {
  require identical(one.records, other.records)
  require has_rules_of(one.schema, other.schema), has_rules_of(other.schema, one.schema)
  claim one.has_shape(id, name) == other.has_shape(id, name)

  order_never_changes_a_verdict(one, other, id, name)
}

pub spec fn has_rules_of(one: Schema, other: Schema) -> Bool {
  every name, shape in other.shapes {
    one.shapes.get(name) is some(twin)
      and identical(twin.field_rules, shape.field_rules)
      and identical(twin.link_rules, shape.link_rules)
  }
}

// An audit passes exactly when every record has a shape that applies to it, and has all that do.
pub proof fn audit_passes_just_valid_records(report: Report) {
  claim if report.audit() returns audit { audit.passed() == is_valid(report) }

  if report.audit() returns audit {
    if audit.problems.first() is some(first) { prove report.is_failure(first.id, first.shape) }
    if audit.knock_ons.first() is some(first) { prove report.is_failure(first.id, first.shape) }
    if audit.strays.first() is some(first) { prove report.is_stray(first) }
  }
}

pub spec fn is_valid(report: Report) -> Bool {
  every id, record in report.records {
    (any _, shape in report.schema.shapes { is_selected(record, shape) })
      and every name, shape in report.schema.shapes {
        if is_selected(record, shape) { report.has_shape(id, name) }
      }
  }
}

// A refusal is inherited just if each of its causes is a shortage that would be met by counting,
// beside the links that remained, each refused link whose own refusal is a failure or is inherited.
pub proof fn inheritance_goes_by_causes(report: Report, refusal: Refusal) {
  require report.is_faithful(refusal)
  claim report.is_inherited(refusal.id, refusal.shape) == every cause in refusal.causes {
    cause is :shortage(shortage) and would_be_met(report, report.records[refusal.id], shortage)
  }

  causes_match_rules(report, refusal)
}

pub spec fn would_be_met(report: Report, record: Record, shortage: Shortage) -> Bool {
  shape = shortage.rule.shape
  restored =
    shortage.refused.count(id => report.is_failure(id, shape) or report.is_inherited(id, shape))
  shortage.remaining.size + restored >= needed(record, shortage.rule)
}

// Each failure is a problem, or is a knock-on whose trace reaches a problem.
pub proof fn no_failure_is_hidden(report: Report, id: Str, name: Str) {
  require report.is_failure(id, name)
  claim if report.audit() returns audit and report.trace(id, name) returns trace {
    lists(audit.problems, id, name)
      or (lists(audit.knock_ons, id, name)
        and any refusal in trace { lists(audit.problems, refusal.id, refusal.shape) })
  }

  if report.trace(id, name) returns trace { trace_reaches_a_problem(report, trace, 0) }
}

// Adding a link in place makes the very record that `link` returns.
pub proof fn add_link_agrees_with_link(record: Record, label: Str, to: Str) {
  claim identical(edited_by_add_link(record, label, to), record.link(label, to))
}

// A claim can't make a call that edits, so the law above calls this.
fn edited_by_add_link(take record: Record, label: Str, to: Str) -> Record {
  record.add_link(label, to)
  record
}

// However a report's records are split, the parts are accepted and get that report's verdicts.
pub proof fn splitting_never_changes_a_verdict(
  whole: Report,
  parts: List<Record>,
  id: Str,
  name: Str,
) {
  require is_split_of(parts, whole.records)
  claim not has_conflict(parts)
  claim if whole.schema.validate_parts(parts) returns joined {
    joined.has_shape(id, name) == whole.has_shape(id, name)
  }

  joined_parts_agree(whole.records, parts)
  if whole.schema.validate_parts(parts) returns joined {
    join_splits_back(joined.records, parts)
    splits_agree(joined, whole, parts, id, name)
  }
}

// Whether the parts have these records' ids, fields and links among them, and no others. They may
// give each of those any number of times, and in any order.
pub spec fn is_split_of(parts: [Record], records: Map<Text, Record>) -> Bool {
  (every id: Text {
    records.has(id) == any part in parts { part.id == id }
  })
    and has_fields_of(records, parts)
    and every id, record in records {
      every label: Text {
        every to: Text {
          linked(record, label).has(to) == gives_link(parts, id, label, to)
        }
      }
    }
}

pub spec fn gives_link(parts: [Record], id: Str, label: Str, to: Str) -> Bool {
  any part in parts { part.id == id and linked(part, label).has(to) }
}

// The parts' order changes neither whether they're accepted, nor any verdict.
pub proof fn order_of_parts_never_changes_a_verdict(
  schema: Schema,
  parts: List<Record>,
  reordered: List<Record>,
  id: Str,
  name: Str,
) {
  require is_permutation(parts, reordered)
  claim has_conflict(parts) == has_conflict(reordered)
  claim if schema.validate_parts(parts) returns one
      and schema.validate_parts(reordered) returns other {
    one.has_shape(id, name) == other.has_shape(id, name)
  }

  if schema.validate_parts(parts) returns one and schema.validate_parts(reordered) returns other {
    join_splits_back(one.records, parts)
    split_may_be_reordered(one.records, parts, reordered)

    // The reordered parts are a split of the other report's records too.
    join_splits_back(other.records, reordered)
    splits_agree(one, other, reordered, id, name)
  }
}

// Where no id is repeated, both ways to validate succeed, and make the very same report.
pub proof fn both_ways_agree_on_whole_records(schema: Schema, records: List<Record>) {
  require not has_repeated_id(records)
  claim not has_conflict(records)
  claim if schema.validate(records) returns one and schema.validate_parts(records) returns other {
    identical(one, other)
  }

  if schema.validate(records) returns one and schema.validate_parts(records) returns other {
    index_is_unique(one.records, other.records, records)
  }
}
