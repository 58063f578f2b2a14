// Records: the data that is validated.

part of shapes

// Under each label, links has the ids of the records that this one links to. They're a set, so
// naming a record twice doesn't count as two links.
pub data Record { id: Text, fields: Map<Text, Value> = Map(), links: Map<Text, Set<Text>> = Map() }

pub fn Record.new(take id: Text) -> Record {
  claim result.id == old id and result.fields.is_empty() and result.links.is_empty()

  Record { id }
}

// Sets a field, in place of any value that it had.
pub fn Record.field(take self, name: Str, take value: Value) -> Record {
  claim identical(result.fields.get(name), some(old value))
  claim every other: Text {
    other == name or identical(result.fields.get(other), (old @fields).get(other))
  }

  claim result.id == old @id and identical(result.links, old @links)

  @fields[name] = value
  self
}

// Adds a link to the record with that id, which needn't exist yet.
pub fn Record.link(take self, label: Str, to: Str) -> Record {
  spec before = linked(old self, label)

  claim linked(result, label) == if before.has(to) { before } else { before + [Text(to)] }
  claim every other: Text {
    other == label or linked(result, other) == linked(old self, other)
  }

  claim result.id == old @id and identical(result.fields, old @fields)

  @add_link(label, to)
  self
}

// Adds a link in place, as `link` would. Use it on a record that's kept in a map or a list, where
// `link` would copy the whole record for each link.
pub fn Record.add_link(edit self, label: Str, to: Str) {
  spec before = linked(old self, label)

  claim linked(self, label) == if before.has(to) { before } else { before + [Text(to)] }
  claim every other: Text {
    other == label or linked(self, other) == linked(old self, other)
  }

  claim @id == old @id and identical(@fields, old @fields)

  @links.get_or_insert(label, Set()).add(to)
}

// Returns the ids that the record links to under a label, in the order they were added.
pub fn Record.linked_ids(self, label: Str) -> List<Text> {
  claim result == linked(self, label)

  if @links.get(label) is some(ids) { ids.keys() } else { [] }
}
