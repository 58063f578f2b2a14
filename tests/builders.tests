// The methods that build records and shapes, and the verdicts that follow from them.

import shapes { Record, Schema, Shape }

fn aged(id: Str, age: Int) -> Record { Record(id).field("age", :int(age)) }

test "a field keeps its last value, and a link is kept once" {
  record = Record("a").field("n", :int(1)).field("n", :int(2)).link("to", "b").link("to", "b")
  expect record.fields["n"] == :int(2) and record.links["to"].keys() == ["b"]
}

test "an optional field may be left out, but not be wrong" {
  schema = Schema([Shape("May").optional_field("age", :int), Shape("Must").field("age", :int)])
  report =
    schema.validate([Record("absent"), aged("good", 1), Record("bad").field("age", :text(""))])
  expect report.records_of("May") == ["absent", "good"] and report.records_of("Must") == ["good"]
}

test "two rules for one field both apply, whichever of them is optional" {
  person = Shape("Person")
  first = each(
    person.field("age", :int_between(0, 20)),
    person.optional_field("age", :int_between(0, 20)),
  )
  both = each(
    first.field("age", :int_between(10, 30)),
    first.optional_field("age", :int_between(10, 30)),
  )
  report = Schema([both]).validate([aged("low", 5), aged("both", 15), aged("high", 25)])
  expect report.records_of("Person") == ["both"]
}

test "two link rules on one label both apply, and one link may count toward both" {
  schema = Schema([
    Shape("Host").links("guest", at_least: 1, to: "Adult").links("guest", at_least: 1, to: "Teen"),
    Shape("Adult").field("age", :int_between(18, 120)),
    Shape("Teen").field("age", :int_between(13, 19)),
  ])
  report = schema.validate([
    aged("15", 15),
    aged("18", 18),
    aged("40", 40),
    Record("teen only").link("guest", "15"),
    Record("adult only").link("guest", "40"),
    Record("one of each").link("guest", "15").link("guest", "40"),
    Record("one who is both").link("guest", "18"),
  ])
  expect report.records_of("Host") == ["one of each", "one who is both"]
}

test "a repeated link keeps its first place, and each label has its own links" {
  record = Record("a").link("to", "c").link("from", "d").link("to", "b").link("to", "c")
  expect record.linked_ids("to") == ["c", "b"] and record.linked_ids("from") == ["d"]
  expect record.linked_ids("other") == []
}

test "add_link changes the record that's in a map, and not a copy that was kept" {
  var records = Map.of([Record("t")], record => (record.id, record))
  kept = records["t"]
  for (label, to) in [("member", "b"), ("member", "a"), ("member", "b"), ("lead", "a")] {
    records["t"].add_link(label, to)
  }

  expect records["t"].linked_ids("member") == ["b", "a"]
  expect records["t"].linked_ids("lead") == ["a"]
  expect records["t"]
    == Record("t").link("member", "b").link("member", "a").link("member", "b").link("lead", "a")
  expect kept.links.is_empty()
}

test "records load from rows, as README.md shows" {
  schema = Schema([Shape("Node").links("next", at_least: 1, to: "Node")])
  rows = [("a", "next", "gone"), ("b", "next", "a"), ("c", "next", "gone"), ("a", "next", "b")]

  var records = Map<Text, Record>()
  for (id, label, to) in rows {
    if not records.has(id) { records[id] = Record(id) }
    records[id].add_link(label, to)
  }

  report = schema.validate(records.values())
  expect report.records.keys() == ["a", "b", "c"] and report.records_of("Node") == ["a", "b"]
}

// With so few names, labels and ids often repeat.
type Name = a | b | c
data Row { label: Name, to: Name, is_in_place: Bool }

test "any mix of link and add_link makes the same record" (rows: List<Row>) {
  var mixed = aged("a", 1), chained = aged("a", 1)
  for row in rows {
    (label, to) = (row.label.name, row.to.name)
    if row.is_in_place { mixed.add_link(label, to) } else { mixed = mixed.link(label, to) }
    chained = chained.link(label, to)
  }

  // To ==, the order of labels and ids makes no difference, so those are compared too.
  expect mixed == chained and mixed.links.keys() == chained.links.keys()
  for label in Name.all {
    var expected = List<Text>()
    for row in rows {
      if row.label == label and not expected.has(row.to.name) { expected.push(row.to.name) }
    }

    expect mixed.linked_ids(label.name) == expected and chained.linked_ids(label.name) == expected
  }
}

test "ids, names and labels are compared as they're spelled, and may be empty" {
  (name, near) = each(("", " "), ("a", "A"), ("a", "a "), ("\u{e9}", "e\u{301}"))
  schema = Schema([Shape(name).field(name, :int).links(name, at_least: 1, to: name), Shape(near)])
  report = schema.validate([
    Record(name).field(name, :int(1)).link(name, name),
    Record(near),
    Record("other field").field(near, :int(1)).link(name, name),
    Record("other label").field(name, :int(1)).link(near, name),
    Record("other id").field(name, :int(1)).link(name, near),
  ])
  expect report.records_of(name) == [name] and report.records_of(near).size == 5
}
