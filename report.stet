// Validation, and the verdicts that it reaches.

part of shapes

// The verdict on every record for every shape. For each such candidate, rounds has the round in
// which it was withdrawn, or none if it conforms.
pub type Report {
  pub readonly schema: Frozen<Schema>,  // Its refusals share this.
  pub readonly records: Map<Text, Record>,
  rounds: List<Size?>,
}
  // This stands alone so that `conforms` can rely on it, even where a custom check calls
  // `conforms`.
  claim @rounds.size == @records.size * @schema.shapes.size
  claim is_settled(@schema, @records, @rounds)

// A link to that id could mean either record, so the verdicts would depend on their order.
pub data DuplicateRecord { id: Text }

DuplicateRecord is Shown {
  fn text(self) -> Text { "two records have the id {quoted(@id)}" }
}

// A question about a misspelled name fails, so that it can't be taken for a refusal.
pub type LookupError = unknown_record(Text) | unknown_shape(Text)

LookupError is Shown {
  fn text(self) -> Text {
    match self {
      :unknown_record(id) => "no record has the id {quoted(id)}"
      :unknown_shape(name) => "no shape is named {named(name)}"
    }
  }
}

// Judges every record against every shape.
pub fn Schema.validate(self, take records: List<Record>) -> Report fails DuplicateRecord {
  claim terminates
  claim fails == has_repeated_id(old records)
  claim if fails error { is_repeated(old records, error.id) }
  claim if succeeds {
    identical(result.schema.value, self) and is_index_of(result.records, old records)
  }

  by_id = index_by_id(records)
  rounds = withdrawal_rounds(self, by_id)
  Report { schema: Frozen.of(self), records: by_id, rounds }
}

pub fn Report.conforms(self, id: Str, shape: Str) -> Bool fails LookupError {
  claim never panics
  claim fails == not (@records.has(id) and @schema.shapes.has(shape))
  claim if fails error { @is_unknown(error, id, shape) }
  claim if succeeds { result == @has_shape(id, shape) }

  @check_names(id, shape)
  @round_of(id, shape) is none
}

// Returns the names of the shapes that a record has, in the schema's order.
pub fn Report.shapes_of(self, id: Str) -> List<Text> fails LookupError {
  claim never panics
  claim fails == not @records.has(id)
  claim if fails error { error == :unknown_record(id) }
  claim if succeeds {
    every shape: Text { result.has(shape) == @has_shape(id, shape) }
  }

  claim if succeeds {
    result == @schema.shapes.keys().filter(shape => @has_shape(id, shape))
  }

  if not @records.has(id) { fail :unknown_record(id) }
  @schema.shapes.keys().filter(shape => @round_of(id, shape) is none)
}

// Returns the ids of the records that have a shape, in the order they were given.
pub fn Report.records_of(self, shape: Str) -> List<Text> fails LookupError {
  claim never panics
  claim fails == not @schema.shapes.has(shape)
  claim if fails error { error == :unknown_shape(shape) }
  claim if succeeds {
    every id: Text { result.has(id) == @has_shape(id, shape) }
  }

  claim if succeeds {
    result == @records.keys().filter(id => @has_shape(id, shape))
  }

  if not @schema.shapes.has(shape) { fail :unknown_shape(shape) }
  @records.keys().filter(id => @round_of(id, shape) is none)
}

fn Report.check_names(self, id: Str, shape: Str) fails LookupError {
  if not @records.has(id) { fail :unknown_record(id) }
  if not @schema.shapes.has(shape) { fail :unknown_shape(shape) }
}

fn Report.round_of(self, id: Str, shape: Str) -> Size? { @rounds[@candidate_of(id, shape)] }

fn index_by_id(take records: List<Record>) -> Map<Text, Record> fails DuplicateRecord {
  claim fails == has_repeated_id(old records)
  claim if fails error { is_repeated(old records, error.id) }
  claim if succeeds { is_index_of(result, old records) }

  var by_id = Map<Text, Record>()
  for at, record in take records {
    invariant is_index_of(by_id, (old records)[..at])

    id = copy record.id
    if by_id.has(id) { fail DuplicateRecord { id } }
    by_id.put(id, record)
  }

  by_id
}

fn withdrawal_rounds(schema: Schema, records: Map<Text, Record>) -> List<Size?> {
  claim is_settled(schema, records, result)

  var is_flawed = List<Bool>(), needs = List<Need>()
  for owner in 0..candidate_count(schema, records) {
    invariant is_flawed.size == owner and every need in needs { need.owner < owner }
    invariant withdrawal.are_within(needs, records.size * schema.shapes.size)
    invariant are_translated(schema, records, is_flawed, needs)

    (record_at, shape_at) = positions_of(schema, owner)
    record = records.value_at(record_at)
    shape = schema.shapes.value_at(shape_at)
    is_sound = shape.field_rules.all(rule => rule.accepts(record))
    is_flawed.push(not is_sound)

    // Most records fail most shapes on a field, and then their links needn't be looked at.
    if is_sound { add_needs(edit needs, schema, records, owner, record, shape) }
  }

  rounds = withdrawal.settle(is_flawed, needs)
  prove every id, _ in records {
    every name, _ in schema.shapes { has_grounds(schema, records, rounds, id, name) }
  } by {
    grounds_carry_over(schema, records, is_flawed, needs, rounds, id, name)
  }

  rounds
}

// Adds a need for each of the shape's link rules.
fn add_needs(
  edit needs: List<Need>,
  schema: Schema,
  records: Map<Text, Record>,
  owner: Size,
  record: Record,
  shape: Shape,
) {
  spec start = (old needs).size

  claim needs.size == start + shape.link_rules.size and needs[..start] == old needs
  claim every at, rule in shape.link_rules {
    need = needs[start + at]
    need.owner == owner
      and is_need_for(schema, records, need, record, rule)
      and every target in need.targets { target < records.size * schema.shapes.size }
  }

  for rule in shape.link_rules {
    targets = targets_of(schema, records, record, rule)
    needs.push(Need { owner, at_least: rule.needed_of(record), targets })
  }
}

// Returns the candidates that could count toward one of a record's link rules.
fn targets_of(
  schema: Schema,
  records: Map<Text, Record>,
  record: Record,
  rule: LinkRule,
) -> List<Size> {
  claim every target in result { target < records.size * schema.shapes.size }
  claim result == numbered(schema, records, linked(record, rule.label), rule.shape)

  shape_at = schema.shapes.position(rule.shape) else panic("Schema.new checked each rule's shape")
  ids = record.links.get(rule.label) else return []
  ids.filter_map(id => candidate_at(schema, try records.position(id), shape_at))
}
