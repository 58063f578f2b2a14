// Which shapes make a schema.

import shapes { Check, Schema, Shape }

test "a shape may link to itself, or to a later one" {
  first = Shape("A").links("next", at_least: 1, to: "B").links("same", at_least: 1, to: "A")
  expect Schema([first, Shape("B")]).shapes.keys() == ["A", "B"]
}

test "a schema refuses a repeated name, and a link to a shape that it lacks" {
  expect Schema([Shape("A"), Shape("B"), Shape("A")]) fails :duplicate_shape("A")
  expect Schema([Shape("A").links("next", at_least: 0, to: "a")]) fails :unknown_target("A", _)
}

test "a schema refuses a range with nothing in it" {
  check: Check = each(
    :int_between(2, 1),
    :length_between(2, 1),
    :number_between(2.0, 1.0),
    :number_between(F64.nan(), 1.0),
    :number_between(1.0, F64.nan()),
  )
  expect Schema([Shape("A").optional_field("n", check)]) fails :empty_range("A", "n")
}

test "a range may hold one value" {
  check: Check = each(:int_between(1, 1), :length_between(0, 0), :number_between(1.0, 1.0))
  expect Schema([Shape("A").field("n", check)]).shapes.size == 1
}

test "a slip is found in a later rule of a later shape, and its message names it" {
  sound = Shape("B").field("m", :int).links("up", at_least: 1, to: "A")
  (shape, message) = each(
    (sound.links("down", at_least: 1, to: "C"), "B links to C, but no shape has that name"),
    (sound.field("n", :int_between(1, 0)), "B gives its field n a range with nothing in it"),
  )
  expect Schema([Shape("A"), shape]) fails error and "{error}" == message
}

test "of several slips, a repeated name comes first, then a link, a field and a selector" {
  unlinked = Shape("A").applies_where("s", :int_between(2, 1)).field("n", :int_between(2, 1))
  linking = unlinked.links("to", at_least: 1, to: "B")
  expect Schema([linking, Shape("A")]) fails twice and "{twice}" == "two shapes are named A"
  expect Schema([linking]) fails unknown
    and "{unknown}" == "A links to B, but no shape has that name"
  expect Schema([unlinked]) fails empty
    and "{empty}" == "A gives its field n a range with nothing in it"
}
