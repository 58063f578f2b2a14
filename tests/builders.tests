// Each test goes from the methods that build records and shapes to a verdict.

import shapes { Record, Schema, Shape }

fn aged(id: Str, age: Int) -> Record { Record(id).field("age", :int(age)) }

test "an optional field may be left out, but not be wrong" {
  schema = Schema([Shape("May").optional_field("age", :int), Shape("Must").field("age", :int)])
  report =
    schema.validate([Record("absent"), aged("good", 1), Record("bad").field("age", :text(""))])
  expect report.records_of("May") == ["absent", "good"] and report.records_of("Must") == ["good"]
}

test "two rules for one field both apply, whichever of them is optional" {
  person = Shape("Person")
  first = each(
    person.field("age", :int_between(0, 20)),
    person.optional_field("age", :int_between(0, 20)),
  )
  both = each(
    first.field("age", :int_between(10, 30)),
    first.optional_field("age", :int_between(10, 30)),
  )
  report = Schema([both]).validate([aged("low", 5), aged("both", 15), aged("high", 25)])
  expect report.records_of("Person") == ["both"]
}

test "two link rules on one label both apply, and one link may count toward both" {
  schema = Schema([
    Shape("Host").links("guest", at_least: 1, to: "Adult").links("guest", at_least: 1, to: "Teen"),
    Shape("Adult").field("age", :int_between(18, 120)),
    Shape("Teen").field("age", :int_between(13, 19)),
  ])
  report = schema.validate([
    aged("15", 15),
    aged("18", 18),
    aged("40", 40),
    Record("teen only").link("guest", "15"),
    Record("adult only").link("guest", "40"),
    Record("one of each").link("guest", "15").link("guest", "40"),
    Record("one who is both").link("guest", "18"),
  ])
  expect report.records_of("Host") == ["one of each", "one who is both"]
}

test "a repeated link keeps its first place, and each label has its own links" {
  record = Record("a").link("to", "c").link("from", "d").link("to", "b").link("to", "c")
  expect record.linked_ids("to") == ["c", "b"] and record.linked_ids("from") == ["d"]
  expect record.linked_ids("other") == []
}

test "ids, names and labels are compared as they're spelled, and may be empty" {
  (name, near) = each(("", " "), ("a", "A"), ("a", "a "), ("\u{e9}", "e\u{301}"))
  schema = Schema([Shape(name).field(name, :int).links(name, at_least: 1, to: name), Shape(near)])
  report = schema.validate([
    Record(name).field(name, :int(1)).link(name, name),
    Record(near),
    Record("other field").field(near, :int(1)).link(name, name),
    Record("other label").field(name, :int(1)).link(near, name),
    Record("other id").field(name, :int(1)).link(name, near),
  ])
  expect report.records_of(name) == [name] and report.records_of(near).size == 5
}
