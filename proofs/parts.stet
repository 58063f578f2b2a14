// Lemmas for the proofs about records that come in parts.

part of shapes

spec fn changes_only(before: Map<Text, Record>, after: Map<Text, Record>, id: Str) -> Bool {
  after.has(id) and every other: Text {
    other == id or identical(after.get(other), before.get(other))
  }
}

proof fn fields_stay_joined(
  before: Map<Text, Record>,
  after: Map<Text, Record>,
  parts: [Record],
  at: Int,
) {
  require 0 <= at < parts.size, changes_only(before, after, parts[at].id)
  require has_fields_of(before, parts[..at]), every done in parts[..at] { before.has(done.id) }
  require every name: Text {
    every value: Value {
      has_field(after[parts[at].id], name, value)
        == (has_field(parts[at], name, value)
          or (before.get(parts[at].id) is some(record) and has_field(record, name, value)))
    }
  }

  claim has_fields_of(after, parts[..at + 1])

  prove every id: Text {
    every name: Text {
      every value: Value {
        gives_field(parts[..at + 1], id, name, value)
          == (gives_field(parts[..at], id, name, value)
            or (id == parts[at].id and has_field(parts[at], name, value)))
      }
    }
  }
}

proof fn links_stay_joined(
  before: Map<Text, Record>,
  after: Map<Text, Record>,
  parts: [Record],
  at: Int,
) {
  require 0 <= at < parts.size, changes_only(before, after, parts[at].id)
  require has_links_of(before, parts[..at]), every done in parts[..at] { before.has(done.id) }
  require every label: Text {
    linked(after[parts[at].id], label)
      == if before.get(parts[at].id) is some(record) {
        with_new(linked(record, label), linked(parts[at], label))
      } else {
        linked(parts[at], label)
      }
  }

  claim has_links_of(after, parts[..at + 1])

  id = parts[at].id
  prove every label: Text {
    linked(after[id], label) == with_new([], given_links(parts[..at + 1], id, label))
  } by {
    earlier = given_links(parts[..at], id, label)
    prove given_links(parts[..at + 1], id, label) == earlier + linked(parts[at], label)
    prove before.has(id) or earlier == []
    added_in_turn(earlier, linked(parts[at], label))
    distinct_ids_are_new(linked(parts[at], label))
  }
}

proof fn added_in_turn(first: [Text], second: [Text]) {
  claim with_new([], first + second) == with_new(with_new([], first), second)

  if second.size > 0 { added_in_turn(first, second[..second.size - 1]) }
}

proof fn distinct_ids_are_new(ids: [Text]) {
  require ids.all_distinct(id => id)
  claim with_new([], ids) == ids

  if ids.size > 0 { distinct_ids_are_new(ids[..ids.size - 1]) }
}

proof fn joined_parts_agree(by_id: Map<Text, Record>, parts: [Record]) {
  require has_fields_of(by_id, parts), every part in parts { by_id.has(part.id) }
  claim not has_conflict(parts)

  prove every part in parts {
    every name, value in part.fields { has_field(by_id[part.id], name, value) }
  }
}

proof fn given_links_are_the_parts(parts: [Record], id: Str, label: Str, to: Str) {
  claim given_links(parts, id, label).has(to) == gives_link(parts, id, label, to)

  if parts.size > 0 {
    given_links_are_the_parts(parts[..parts.size - 1], id, label, to)
  }
}

proof fn join_splits_back(by_id: Map<Text, Record>, parts: [Record]) {
  require is_join_of(by_id, parts)
  claim is_split_of(parts, by_id)

  prove every id, record in by_id {
    every label: Text {
      every to: Text {
        linked(record, label).has(to) == gives_link(parts, id, label, to)
      }
    }
  } by {
    given_links_are_the_parts(parts, id, label, to)
  }
}

// Two reports agree if the same parts are a split of each one's records.
proof fn splits_agree(one: Report, other: Report, parts: [Record], id: Str, name: Str) {
  require identical(one.schema, other.schema)
  require is_split_of(parts, one.records), is_split_of(parts, other.records)
  claim one.has_shape(id, name) == other.has_shape(id, name)

  split_repeats_records(one, other, parts)

  // The law about order needs that both ways round.
  split_repeats_records(other, one, parts)
  order_never_changes_a_verdict(one, other, id, name)
}

proof fn split_repeats_records(one: Report, other: Report, parts: [Record]) {
  require identical(one.schema, other.schema)
  require is_split_of(parts, one.records), is_split_of(parts, other.records)
  claim is_repeated_in(one, other)

  prove every id, record in one.records {
    other.records.get(id) is some(twin) and is_same_record(record, twin)
  } by {
    same_contents_are_same_record(record, other.records[id])
  }
}

proof fn same_contents_are_same_record(one: Record, other: Record) {
  require every name: Text {
    every value: Value { has_field(one, name, value) == has_field(other, name, value) }
  }

  require every label: Text {
    every to: Text { linked(one, label).has(to) == linked(other, label).has(to) }
  }

  claim is_same_record(one, other)

  prove every name: Text { identical(one.fields.get(name), other.fields.get(name)) } by {
    if one.fields.get(name) is some(value) { prove has_field(other, name, value) }
    if other.fields.get(name) is some(value) { prove has_field(one, name, value) }
  }
}

proof fn split_may_be_reordered(records: Map<Text, Record>, parts: [Record], reordered: [Record]) {
  require is_split_of(parts, records), is_permutation(parts, reordered)
  claim is_split_of(reordered, records)
}

proof fn index_is_unique(one: Map<Text, Record>, other: Map<Text, Record>, records: [Record]) {
  require is_index_of(one, records), is_index_of(other, records)
  claim identical(one, other)

  maps_go_by_entries()
}
