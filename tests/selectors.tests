// Whom a shape applies to.

import shapes { Check, Record, Schema, Shape, Value }

test "a shape applies to a record that any of its selectors accepts" {
  staff = Shape("Staff")
    .applies_where("kind", :one_of([:text("person")]))
    .applies_where("badge", :anything)
  expect staff.applies_to(Record("a").field("kind", :text("person")))
  expect staff.applies_to(Record("b").field("kind", :text("robot")).field("badge", :bool(false)))
  expect not staff.applies_to(Record("c").field("kind", :text("persn")))
  expect not staff.applies_to(Record("d").link("badge", "d"))
}

test "two selectors on one field each select their own records" {
  shape = Shape("S").applies_where("n", :int).applies_where("n", :text)
  expect shape.applies_to(Record("a").field("n", each(:int(1), :text("1"))))
  expect not shape.applies_to(Record("a").field("n", :float(1.0)))
}

test "a shape with no selector applies to nothing, even a record that conforms" {
  expect not Shape("S").field("n", :int).applies_to(Record("a").field("n", :int(1)))
}

test "a schema refuses an empty range in a selector" {
  check: Check = each(:int_between(9, 1), :length_between(2, 1), :number_between(0.0 / 0.0, 1.0))
  shape = Shape("B").applies_where("m", :int_between(1, 1)).applies_where("n", check)
  expect Schema([Shape("A"), shape]) fails :empty_range("B", "n")
}

fn must_not_run(_value: Value) -> Bool { panic("a selector was run") }

test "validating and explaining never run a selector" {
  shape = Shape("S").applies_where("n", :custom("unused", must_not_run)).field("n", :text)
  report = Schema([shape]).validate([Record("a").field("n", :int(1))])
  expect report.explain("a", "S") == "\"a\" is refused as S:\n  n is 1, but must be text"
}
