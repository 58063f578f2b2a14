// The terms that the package's public claims are written in, from records up to audits. None of
// this is compiled. It rests on nothing in proofs/, which has only the terms that a proof needs
// along the way. A term that only the laws use is beside its law, in laws.stet.

part of shapes

// ---- Records ----

pub spec fn has_field(record: Record, name: Str, value: Value) -> Bool {
  identical(record.fields.get(name), some(value))
}

// The ids that a record links to under a label.
pub spec fn linked(record: Record, label: Str) -> [Text] {
  if record.links.get(label) is some(ids) { ids.keys() } else { [] }
}

pub spec fn has_repeated_id(records: [Record]) -> Bool {
  any later in 0..records.size {
    any earlier in 0..later { records[earlier].id == records[later].id }
  }
}

pub spec fn is_repeated(records: [Record], id: Str) -> Bool {
  any at, record in records {
    record.id == id and any earlier in 0..at { records[earlier].id == id }
  }
}

// Whether the map has just these records, in this order, each under its id.
pub spec fn is_index_of(by_id: Map<Text, Record>, records: [Record]) -> Bool {
  by_id.size == records.size and every at, record in records {
    by_id.key_at(at) == record.id and identical(by_id.value_at(at), record)
  }
}

// ---- Checks and rules ----

// A custom check may panic or never end, and then the value hasn't passed. Without `returns _`,
// this would have no value there, and an importer would have to prove that its checks return.
//
// It's opaque so that an importer's checks stay out of the proofs that it makes again. For that,
// a shape's checks are run only by FieldRule.accepts and Selector.accepts, which claim this.
pub spec fn passes_check(value: Value, check: Check) -> Bool {
  opaque
  check.accepts(value) returns _ and check.accepts(value)
}

// For each kind of value, these say which checks accept it. Check.accepts goes check by check.
spec fn Check.admits_text(self, text: Str) -> Bool {
  match self {
    :anything | :text => true
    :length_between(low, high) => low <= text.char_count() <= high
    :one_of(choices) => any choice in choices { choice is :text(other) and other == text }
    :custom(_, passes) => passes(:text(text))
    else => false
  }
}

spec fn Check.admits_int(self, number: Int) -> Bool {
  match self {
    :anything | :int | :number => true
    :int_between(low, high) => low <= number <= high
    :one_of(choices) => any choice in choices { choice is :int(other) and other == number }
    :custom(_, passes) => passes(:int(number))
    else => false
  }
}

spec fn Check.admits_float(self, number: F64) -> Bool {
  match self {
    :anything => true
    :number => not number.is_nan()
    :number_between(low, high) => low <= number <= high
    :one_of(choices) => any choice in choices {
      choice is :float(other) and if number.is_nan() { other.is_nan() } else { other == number }
    }
    :custom(_, passes) => passes(:float(number))
    else => false
  }
}

spec fn Check.admits_bool(self, flag: Bool) -> Bool {
  match self {
    :anything | :bool => true
    :one_of(choices) => any choice in choices { choice is :bool(other) and other == flag }
    :custom(_, passes) => passes(:bool(flag))
    else => false
  }
}

pub spec fn passes_field(record: Record, rule: FieldRule) -> Bool {
  if record.fields.get(rule.name) is some(value) {
    passes_check(value, rule.check)
  } else {
    rule.is_optional
  }
}

pub spec fn passes_fields(record: Record, shape: Shape) -> Bool {
  every rule in shape.field_rules { passes_field(record, rule) }
}

// Whether a shape applies to a record.
pub spec fn is_selected(record: Record, shape: Shape) -> Bool {
  any selector in shape.selectors {
    record.fields.get(selector.name) is some(value) and passes_check(value, selector.check)
  }
}

// How many of a record's links have to be to records of the rule's shape.
pub spec fn needed(record: Record, rule: LinkRule) -> Int {
  if rule.is_for_every_link { linked(record, rule.label).size } else { rule.at_least }
}

// ---- Schemas ----

// Whether each shape has a name of its own, links only to these shapes, and has no empty range.
pub spec fn is_well_formed(shapes: [Shape]) -> Bool {
  shapes.all_distinct(shape => shape.name) and every shape in shapes {
    (every rule in shape.link_rules {
      any target in shapes { target.name == rule.shape }
    })
      and (every rule in shape.field_rules { has_ordered_bounds(rule.check) })
      and every selector in shape.selectors { has_ordered_bounds(selector.check) }
  }
}

// Whether the shapes really have the slip that an error reports.
pub spec fn has_slip(shapes: [Shape], error: SchemaError) -> Bool {
  any at, shape in shapes {
    match error {
      :duplicate_shape(name) => shape.name == name
        and any earlier in 0..at { shapes[earlier].name == name }
      :unknown_target(name, rule) => shape.name == name
        and shape.link_rules.has(rule)
        and every target in shapes { target.name != rule.shape }
      :empty_range(name, field) => shape.name == name and has_empty_range_for(shape, field)
    }
  }
}

spec fn has_empty_range_for(shape: Shape, field: Str) -> Bool {
  (any rule in shape.field_rules { rule.name == field and not has_ordered_bounds(rule.check) })
    or any selector in shape.selectors {
      selector.name == field and not has_ordered_bounds(selector.check)
    }
}

spec fn has_ordered_bounds(check: Check) -> Bool {
  match check {
    :length_between(low, high) => low <= high
    :int_between(low, high) => low <= high
    :number_between(low, high) => low <= high
    else => true
  }
}

// ---- Parts ----

// Whether the map has just the whole records that these parts make, each under its id.
pub spec fn is_join_of(by_id: Map<Text, Record>, parts: [Record]) -> Bool {
  has_ids_of(by_id, parts) and has_fields_of(by_id, parts) and has_links_of(by_id, parts)
}

// Each record is in the place of its first part.
pub spec fn has_ids_of(by_id: Map<Text, Record>, parts: [Record]) -> Bool {
  by_id.keys() == with_new([], parts.map(part => part.id))
    and every id, record in by_id { record.id == id }
}

pub spec fn has_fields_of(by_id: Map<Text, Record>, parts: [Record]) -> Bool {
  every id, record in by_id {
    every name: Text {
      every value: Value {
        has_field(record, name, value) == gives_field(parts, id, name, value)
      }
    }
  }
}

pub spec fn has_links_of(by_id: Map<Text, Record>, parts: [Record]) -> Bool {
  every id, record in by_id {
    every label: Text {
      linked(record, label) == with_new([], given_links(parts, id, label))
    }
  }
}

pub spec fn gives_field(parts: [Record], id: Str, name: Str, value: Value) -> Bool {
  any part in parts { part.id == id and has_field(part, name, value) }
}

// The links that a record's parts give under a label, part by part and with any repeats.
pub spec fn given_links(parts: [Record], id: Str, label: Str) -> [Text] {
  last = parts.last() else return []
  earlier = given_links(parts[..parts.size - 1], id, label)
  if last.id == id { earlier + linked(last, label) } else { earlier }
}

// Adds each of the ids in turn, unless it's there already.
pub spec fn with_new(start: [Text], ids: [Text]) -> [Text] {
  claim every id: Text { result.has(id) == (start.has(id) or ids.has(id)) }

  last = ids.last() else return start
  earlier = with_new(start, ids[..ids.size - 1])
  if earlier.has(last) { earlier } else { earlier + [last] }
}

pub spec fn has_conflict(parts: [Record]) -> Bool {
  any one in parts {
    any other in parts {
      one.id == other.id and any name, value in one.fields {
        other.fields.has(name) and not has_field(other, name, value)
      }
    }
  }
}

pub spec fn is_real_conflict(parts: [Record], conflict: FieldConflict) -> Bool {
  gives_field(parts, conflict.id, conflict.field, conflict.earlier)
    and gives_field(parts, conflict.id, conflict.field, conflict.later)
    and not identical(conflict.earlier, conflict.later)
}

// ---- Candidates' numbers ----
// This says for the proofs what candidates.stet does for the code.

// A candidate's number, or -1 if there's no such record or shape.
spec fn number_of(schema: Schema, records: Map<Text, Record>, id: Str, shape: Str) -> Int {
  record_at = records.position(id) else return -1
  shape_at = schema.shapes.position(shape) else return -1
  record_at * schema.shapes.size + shape_at
}

// The number of the candidate that a refusal is about.
spec fn Report.number(self, refusal: Refusal) -> Int {
  number_of(@schema, @records, refusal.id, refusal.shape)
}

// The id of a candidate's record. It means nothing for a number that no candidate has.
spec fn Report.id_at(self, candidate: Int) -> Text {
  opaque
  if not 0 <= candidate < @rounds.size { return "" }
  @records.key_at(candidate / @schema.shapes.size)
}

// The name of a candidate's shape, likewise.
spec fn Report.name_at(self, candidate: Int) -> Text {
  opaque
  if not 0 <= candidate < @rounds.size { return "" }
  @schema.shapes.key_at(candidate % @schema.shapes.size)
}

// A number reads back from its id and name, and they read back from it.
proof fn numbering_is_one_to_one(report: Report) {
  claim every candidate in 0..report.rounds.size {
    number_of(report.schema, report.records, report.id_at(candidate), report.name_at(candidate))
      == candidate
  }

  claim every id: Text {
    every name: Text {
      if report.records.has(id) and report.schema.shapes.has(name) {
        candidate = number_of(report.schema, report.records, id, name)
        0 <= candidate < report.rounds.size
          and report.id_at(candidate) == id
          and report.name_at(candidate) == name
      }
    }
  }
}

// ---- Verdicts ----

// Whether the report says that a record has a shape. It's false for an unknown id or name.
pub spec fn Report.has_shape(self, id: Str, shape: Str) -> Bool {
  withdrawal.stands(@rounds, number_of(@schema, @records, id, shape))
}

// Whether a record was still assumed to have a shape when a round began.
pub spec fn Report.had_shape(self, id: Str, shape: Str, round: Int) -> Bool {
  withdrawal.stood(@rounds, number_of(@schema, @records, id, shape), round)
}

// The round after the one that withdrew a candidate. It's 0 for one that never was withdrawn.
spec fn round_after(report: Report, id: Str, name: Str) -> Int {
  verdict = report.rounds.get(number_of(report.schema, report.records, id, name)) else return 0
  if verdict is some(round) { round + 1 } else { 0 }
}

// Whether too few of a record's links still counted toward a rule when a round began.
pub spec fn Report.was_short(self, record: Record, rule: LinkRule, round: Int) -> Bool {
  linked(record, rule.label).count(to => @had_shape(to, rule.shape, round)) < needed(record, rule)
}

// Whether each candidate has a verdict, with grounds for it. Every report claims this.
spec fn is_settled(schema: Schema, records: Map<Text, Record>, rounds: [Size?]) -> Bool {
  rounds.size == records.size * schema.shapes.size and every id, _ in records {
    every name, _ in schema.shapes { has_grounds(schema, records, rounds, id, name) }
  }
}

// A candidate that stands meets every rule, counting only links to others that stand. One that was
// withdrawn broke a rule even with the help of all that were still assumed when its round began.
spec fn has_grounds(
  schema: Schema,
  records: Map<Text, Record>,
  rounds: [Size?],
  id: Str,
  name: Str,
) -> Bool {
  record = records.get(id) else return false
  shape = schema.shapes.get(name) else return false
  verdict = rounds.get(number_of(schema, records, id, name)) else return false
  if verdict is some(round) {
    not passes_fields(record, shape) or any rule in shape.link_rules {
      linked(record, rule.label)
          .count(to => withdrawal.stood(rounds, number_of(schema, records, to, rule.shape), round))
        < needed(record, rule)
    }
  } else {
    passes_fields(record, shape) and every rule in shape.link_rules {
      linked(record, rule.label)
          .count(to => withdrawal.stands(rounds, number_of(schema, records, to, rule.shape)))
        >= needed(record, rule)
    }
  }
}

// Whether an error names the id or the shape that was asked about, and the report lacks that one.
pub spec fn Report.is_unknown(self, error: LookupError, id: Str, shape: Str) -> Bool {
  match error {
    :unknown_record(missing) => missing == id and not @records.has(id)
    :unknown_shape(missing) => missing == shape and not @schema.shapes.has(shape)
  }
}

// ---- Refusals ----

// Whether a refusal says all that was wrong in its round, and nothing else.
pub spec fn Report.is_faithful(self, refusal: Refusal) -> Bool {
  opaque
  @bears_out(refusal) and @is_complete(refusal)
}

// Whether a refusal has its true round and at least one cause, and each cause is a rule of the
// shape that the record really breaks.
pub spec fn Report.bears_out(self, refusal: Refusal) -> Bool {
  record = @records.get(refusal.id) else return false
  shape = @schema.shapes.get(refusal.shape) else return false
  @had_shape(refusal.id, refusal.shape, refusal.round)
    and not @had_shape(refusal.id, refusal.shape, refusal.round + 1)
    and refusal.causes.size > 0
    and every cause in refusal.causes { @is_real_cause(record, shape, cause, refusal.round) }
}

pub spec fn Report.is_real_cause(
  self,
  record: Record,
  shape: Shape,
  cause: Cause,
  round: Int,
) -> Bool {
  if cause is :shortage(shortage) {
    shape.link_rules.has(shortage.rule) and @is_real_shortage(record, shortage, round)
  } else {
    is_real_field_cause(record, shape, cause)
  }
}

pub spec fn is_real_field_cause(record: Record, shape: Shape, cause: Cause) -> Bool {
  match cause {
    :missing_field(broken) => has_field_rule(shape, broken.rule())
      and not broken.rule().is_optional
      and not record.fields.has(broken.rule().name)
    :bad_field(broken, value) => has_field_rule(shape, broken.rule())
      and identical(record.fields.get(broken.rule().name), some(value))
      and not passes_field(record, broken.rule())
    :shortage(_) => false
  }
}

pub spec fn has_field_rule(shape: Shape, rule: FieldRule) -> Bool {
  any own in shape.field_rules { identical(own, rule) }
}

// Whether a shortage sorts the record's links as they stood when the round began, with too few
// left.
pub spec fn Report.is_real_shortage(self, record: Record, shortage: Shortage, round: Int) -> Bool {
  ids = linked(record, shortage.rule.label)
  shape = shortage.rule.shape
  shortage.remaining.size < needed(record, shortage.rule)
    and shortage.remaining == ids.filter(id => @had_shape(id, shape, round))
    and shortage.refused == ids.filter(id => @records.has(id) and not @had_shape(id, shape, round))
    and shortage.dangling == ids.filter(id => not @records.has(id))
}

// Whether a refusal has one cause for each rule that was broken in its round. The field rules come
// first, and both kinds are in the shape's order.
pub spec fn Report.is_complete(self, refusal: Refusal) -> Bool {
  record = @records.get(refusal.id) else return false
  shape = @schema.shapes.get(refusal.shape) else return false
  fields = shape.field_rules.filter(rule => not passes_field(record, rule))
  links = shape.link_rules.filter(rule => @was_short(record, rule, refusal.round))
  refusal.causes.size == fields.size + links.size
    and are_about_fields(refusal.causes[..fields.size], fields)
    and are_about_links(refusal.causes[fields.size..], links)
}

pub spec fn are_about_fields(causes: [Cause], rules: [FieldRule]) -> Bool {
  causes.size == rules.size and every at, cause in causes {
    match cause {
      :missing_field(broken) | :bad_field(broken, _) => identical(broken.rule(), rules[at])
      :shortage(_) => false
    }
  }
}

pub spec fn are_about_links(causes: [Cause], rules: [LinkRule]) -> Bool {
  causes.size == rules.size
    and every at, cause in causes { cause is :shortage(shortage) and shortage.rule == rules[at] }
}

// ---- Traces ----

// The record and the shape that a refusal is about.
pub spec fn Refusal.subject(self) -> (Text, Text) { (@id, @shape) }

// Whether one of a refusal's shortages lists that record as refused that shape.
pub spec fn Refusal.blames(self, subject: (Text, Text)) -> Bool {
  any cause in @causes {
    cause is :shortage(shortage)
      and shortage.rule.shape == subject.1
      and shortage.refused.has(subject.0)
  }
}

// Whether a refusal gives a cause that can be seen in the records alone, with no verdict on any of
// them: a field that fails its rule, or fewer links to records that exist than a rule needs.
pub spec fn Report.has_concrete_cause(self, refusal: Refusal) -> Bool {
  record = @records.get(refusal.id) else return false
  any cause in refusal.causes {
    match cause {
      :missing_field(broken) | :bad_field(broken, _) => not passes_field(record, broken.rule())
      :shortage(shortage) => linked(record, shortage.rule.label).count(to => @records.has(to))
        < needed(record, shortage.rule)
    }
  }
}

pub spec fn has_blamed_further_down(trace: [Refusal]) -> Bool {
  every at, refusal in trace {
    every subject: (Text, Text) {
      if refusal.blames(subject) {
        any below in at + 1..trace.size { trace[below].subject() == subject }
      }
    }
  }
}

// Whether each refusal but the first is blamed by one above it.
pub spec fn has_only_blamed(trace: [Refusal]) -> Bool {
  every at in 1..trace.size {
    any above in 0..at { trace[above].blames(trace[at].subject()) }
  }
}

pub spec fn has_later_rounds_first(trace: [Refusal]) -> Bool {
  every at in 0..trace.size {
    every above in 0..at { trace[above].round >= trace[at].round }
  }
}

// ---- Audits ----

// Whether a record is refused a shape that applies to it.
pub spec fn Report.is_failure(self, id: Str, name: Str) -> Bool {
  record = @records.get(id) else return false
  shape = @schema.shapes.get(name) else return false
  is_selected(record, shape) and not @has_shape(id, name)
}

// Whether a record is refused a shape that it would have met in that round, had all its excused
// links counted.
pub spec fn Report.is_inherited(self, id: Str, name: Str) -> Bool {
  @is_inherited_before(id, name, round_after(self, id, name))
}

// The same, for a refusal from before some round. Going back round by round ends the recursion.
spec fn Report.is_inherited_before(self, id: Str, name: Str, later_round: Int) -> Bool {
  decreases (later_round, 0)

  record = @records.get(id) else return false
  shape = @schema.shapes.get(name) else return false
  round = round_after(self, id, name) - 1
  if not 0 <= round < later_round { return false }
  passes_fields(record, shape) and every rule in shape.link_rules {
    needed(record, rule)
      <= linked(record, rule.label).count(to => @is_excused(to, rule.shape, round))
  }
}

// A link is *excused* if it still counted when a round began, or was lost to a failure or to an
// inherited refusal.
spec fn Report.is_excused(self, id: Str, name: Str, round: Int) -> Bool {
  decreases (round, 1)

  @had_shape(id, name, round) or @is_failure(id, name) or @is_inherited_before(id, name, round)
}

pub spec fn Report.is_problem(self, id: Str, name: Str) -> Bool {
  @is_failure(id, name) and not @is_inherited(id, name)
}

pub spec fn Report.is_knock_on(self, id: Str, name: Str) -> Bool {
  @is_failure(id, name) and @is_inherited(id, name)
}

pub spec fn Report.is_stray(self, id: Str) -> Bool {
  @records.get(id) is some(record)
    and every _, shape in @schema.shapes { not is_selected(record, shape) }
}

pub spec fn lists(refusals: [Refusal], id: Str, name: Str) -> Bool {
  any refusal in refusals { refusal.id == id and refusal.shape == name }
}

pub spec fn any_blames(refusals: [Refusal], id: Text, name: Text) -> Bool {
  any refusal in refusals { refusal.blames((id, name)) }
}

// Whether these are the report's own refusals, each once, in the records' order and then the
// schema's.
pub spec fn Report.gives_in_order(self, refusals: [Refusal]) -> Bool {
  (every refusal in refusals { @is_faithful(refusal) }) and every at in 0..refusals.size {
    every above in 0..at { @number(refusals[above]) < @number(refusals[at]) }
  }
}
