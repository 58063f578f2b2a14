// Validation of records that come in parts, such as the rows of several exports.

part of shapes

// Two parts of one record give a field different values. Keeping either would hide the other, and
// the verdicts would depend on the parts' order.
pub data FieldConflict { id: Text, field: Text, earlier: Value, later: Value }

FieldConflict is Shown {
  fn text(self) -> Text {
    "the parts of {quoted(@id)} give {named(@field)} as both {@earlier} and {@later}"
  }
}

// Joins all the parts with one id into one record, which takes the place of the first of them, and
// then judges the whole records as `validate` does.
pub fn Schema.validate_parts(self, take parts: List<Record>) -> Report fails FieldConflict {
  claim terminates
  claim fails == has_conflict(old parts)
  claim if fails error { is_real_conflict(old parts, error) }
  claim if succeeds {
    identical(result.schema.value, self) and is_join_of(result.records, old parts)
  }

  claim if not has_repeated_id(old parts) { succeeds and is_index_of(result.records, old parts) }

  by_id = join_by_id(parts)
  rounds = withdrawal_rounds(self, by_id)
  Report { schema: Frozen.of(self), records: by_id, rounds }
}

fn join_by_id(take parts: List<Record>) -> Map<Text, Record> fails FieldConflict {
  claim fails == has_conflict(old parts)
  claim if fails error { is_real_conflict(old parts, error) }
  claim if succeeds { is_join_of(result, old parts) }
  claim if not has_repeated_id(old parts) { succeeds and is_index_of(result, old parts) }

  var by_id = Map<Text, Record>()
  for at, part in take parts {
    invariant has_ids_of(by_id, (old parts)[..at])
    invariant has_fields_of(by_id, (old parts)[..at])
    invariant has_links_of(by_id, (old parts)[..at])
    invariant has_repeated_id(old parts) or is_index_of(by_id, (old parts)[..at])

    spec before = by_id
    if edit by_id.get(part.id) is some(record) {
      record.add_fields_of(part)
      record.add_links_of(part)
    } else {
      by_id.put(copy part.id, part)
    }

    // The records now have this part's fields and links too, and no others.
    proof fields_stay_joined(before, by_id, old parts, at)
    proof links_stay_joined(before, by_id, old parts, at)
  }

  proof joined_parts_agree(by_id, old parts)
  by_id
}

fn Record.add_fields_of(edit self, part: Record) fails FieldConflict {
  claim @id == old @id and identical(@links, old @links)
  claim if fails error {
    error.id == @id
      and not identical(error.earlier, error.later)
      and has_field(old self, error.field, error.earlier)
      and has_field(part, error.field, error.later)
  }

  claim if succeeds {
    every name: Text {
      every value: Value {
        has_field(self, name, value)
          == (has_field(old self, name, value) or has_field(part, name, value))
      }
    }
  }

  for field, later in part.fields {
    invariant every name: Text {
      if part.fields.has(name) and not _rest.has(name) {
        identical(@fields.get(name), part.fields.get(name))
          and (not (old @fields).has(name)
            or identical((old @fields).get(name), part.fields.get(name)))
      } else {
        identical(@fields.get(name), (old @fields).get(name))
      }
    }

    if @fields.get(field) is some(earlier) and not is_identical(earlier, later) {
      fail FieldConflict { id: @id, field, earlier, later }
    }

    @fields[field] = later
  }
}

fn Record.add_links_of(edit self, part: Record) {
  claim @id == old @id and identical(@fields, old @fields)
  claim every label: Text {
    linked(self, label) == with_new(linked(old self, label), linked(part, label))
  }

  for label, ids in part.links { @add_links(label, ids) }
}

fn Record.add_links(edit self, label: Str, ids: Set<Text>) {
  claim @id == old @id and identical(@fields, old @fields)
  claim linked(self, label) == with_new(linked(old self, label), ids.keys())
  claim every other: Text {
    other == label or linked(self, other) == linked(old self, other)
  }

  for to in ids { @add_link(label, to) }
}
