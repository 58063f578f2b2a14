// Validation of records that come in parts, such as the rows of several exports.

part of shapes

// Two parts of one record give a field different values. Keeping either would hide the other, and
// the verdicts would depend on the parts' order.
pub data FieldConflict { id: Text, field: Text, earlier: Value, later: Value }

FieldConflict is Shown {
  fn text(self) -> Text {
    "the parts of {quoted(@id)} give {named(@field)} as both "
      + "{exact_text(@earlier)} and {exact_text(@later)}"
  }
}

// Both zeros usually print as 0.0, which wouldn't show why they conflict.
fn exact_text(value: Value) -> Text {
  if is_identical(value, :float(-0.0)) { "-0.0" } else { "{value}" }
}

// Joins all the parts with one id into one record, which takes the place of the first of them, and
// then judges the whole records as `validate` does.
pub fn Schema.validate_parts(self, take parts: List<Record>) -> Report fails FieldConflict {
  by_id = join_by_id(parts)
  rounds = withdrawal_rounds(self, by_id)
  Report { schema: self, records: by_id, rounds }
}

fn join_by_id(take parts: List<Record>) -> Map<Text, Record> fails FieldConflict {
  var by_id = Map<Text, Record>()
  for part in take parts {
    if edit by_id.get(part.id) is some(record) {
      record.add_fields_of(part)
      record.add_links_of(part)
    } else {
      by_id.put(copy part.id, part)
    }
  }

  by_id
}

fn Record.add_fields_of(edit self, part: Record) fails FieldConflict {
  for field, later in part.fields {
    if @fields.get(field) is some(earlier) and not is_identical(earlier, later) {
      fail FieldConflict { id: @id, field, earlier, later }
    }

    @fields[field] = later
  }
}

fn Record.add_links_of(edit self, part: Record) {
  for label, ids in part.links {
    for to in ids { @add_link(label, to) }
  }
}

// Whether no check could tell the two apart. A custom one can tell 0.0 from -0.0, though
// is_same_value can't. Every NaN has the same bits.
fn is_identical(one: Value, other: Value) -> Bool {
  if one is :float(a) and other is :float(b) { a.bits() == b.bits() } else { one == other }
}
