// Lemmas for the proofs about records that come in parts.

part of shapes

spec fn changes_only(before: Map<Text, Record>, after: Map<Text, Record>, id: Str) -> Bool {
  after.has(id) and every other: Text {
    other == id or identical(after.get(other), before.get(other))
  }
}

proof fn fields_stay_joined(
  before: Map<Text, Record>,
  after: Map<Text, Record>,
  parts: [Record],
  at: Int,
) {
  require 0 <= at < parts.size, changes_only(before, after, parts[at].id)
  require has_fields_of(before, parts[..at]), every done in parts[..at] { before.has(done.id) }
  require every name: Text {
    every value: Value {
      has_field(after[parts[at].id], name, value)
        == (has_field(parts[at], name, value)
          or (before.get(parts[at].id) is some(record) and has_field(record, name, value)))
    }
  }

  claim has_fields_of(after, parts[..at + 1])

  prove every id: Text {
    every name: Text {
      every value: Value {
        gives_field(parts[..at + 1], id, name, value)
          == (gives_field(parts[..at], id, name, value)
            or (id == parts[at].id and has_field(parts[at], name, value)))
      }
    }
  }
}

proof fn links_stay_joined(
  before: Map<Text, Record>,
  after: Map<Text, Record>,
  parts: [Record],
  at: Int,
) {
  require 0 <= at < parts.size, changes_only(before, after, parts[at].id)
  require has_links_of(before, parts[..at]), every done in parts[..at] { before.has(done.id) }
  require every label: Text {
    linked(after[parts[at].id], label)
      == if before.get(parts[at].id) is some(record) {
        with_new(linked(record, label), linked(parts[at], label))
      } else {
        linked(parts[at], label)
      }
  }

  claim has_links_of(after, parts[..at + 1])

  id = parts[at].id
  prove every label: Text {
    linked(after[id], label) == with_new([], given_links(parts[..at + 1], id, label))
  } by {
    earlier = given_links(parts[..at], id, label)
    prove given_links(parts[..at + 1], id, label) == earlier + linked(parts[at], label)
    prove before.has(id) or earlier == []
    added_in_turn(earlier, linked(parts[at], label))
    distinct_ids_are_new(linked(parts[at], label))
  }
}

proof fn added_in_turn(first: [Text], second: [Text]) {
  claim with_new([], first + second) == with_new(with_new([], first), second)

  if second.size > 0 { added_in_turn(first, second[..second.size - 1]) }
}

proof fn distinct_ids_are_new(ids: [Text]) {
  require ids.all_distinct(id => id)
  claim with_new([], ids) == ids

  if ids.size > 0 { distinct_ids_are_new(ids[..ids.size - 1]) }
}

proof fn joined_parts_agree(by_id: Map<Text, Record>, parts: [Record]) {
  require has_fields_of(by_id, parts), every part in parts { by_id.has(part.id) }
  claim not has_conflict(parts)

  prove every part in parts {
    every name, value in part.fields { has_field(by_id[part.id], name, value) }
  } by {
    prove gives_field(parts, part.id, name, value)
  }
}
