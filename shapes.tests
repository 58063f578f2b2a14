const nan = 0.0 / 0.0

fn is_even(value: Value) -> Bool { value is :int(number) and number % 2 == 0 }

test "a field keeps its last value, and a link is kept once" {
  record = Record("a").field("n", :int(1)).field("n", :int(2)).link("to", "b").link("to", "b")
  expect record.fields["n"] == :int(2) and record.links["to"].keys() == ["b"]
}

test "a check of a kind accepts just that kind" {
  values: List<Value> = [:text("1"), :int(1), :float(1.0), :bool(true), :float(nan)]
  expect values.map(v => Check.anything.accepts(v)) == [true, true, true, true, true]
  expect values.map(v => Check.text.accepts(v)) == [true, false, false, false, false]
  expect values.map(v => Check.int.accepts(v)) == [false, true, false, false, false]
  expect values.map(v => Check.number.accepts(v)) == [false, true, true, false, false]
  expect values.map(v => Check.bool.accepts(v)) == [false, false, false, true, false]
  expect values.map(v => Check.one_of([:int(1)]).accepts(v)) == [false, true, false, false, false]
}

test "a number may be infinite, and a range has an infinity only if it reaches that far" {
  infinity = F64.infinity()
  value = Value.float(each(infinity, -infinity))
  expect Check.number.accepts(value) and Check.number_between(-infinity, infinity).accepts(value)
  expect not Check.number_between(-F64.max_value(), F64.max_value()).accepts(value)
}

test "any of the choices is accepted, and nothing else" {
  choices: List<Value> = [:text("red"), :int(1), :float(2.0), :bool(false), :text("blue")]
  others: List<Value> = [:text("Red"), :float(1.0), :int(2), :bool(true), :text("")]
  expect choices.all(value => Check.one_of(choices).accepts(value))
  expect not others.any(value => Check.one_of(choices).accepts(value))
  expect not choices.any(value => Check.one_of([]).accepts(value))
}

test "a NaN is accepted where it's one of the choices, and the two zeros are one value" {
  unknown = Value.float(each(nan, -nan))
  expect Check.one_of([:float(0.0), :float(nan)]).accepts(unknown)
  expect not Check.one_of([:float(0.0), :text("NaN")]).accepts(unknown)
  expect not Check.one_of([unknown]).accepts(:float(0.0))
  expect Check.one_of([:float(0.0)]).accepts(:float(-0.0))
}

test "text is blank just when all of it is whitespace" (text: Text) {
  padding = each("", " \n", "\u{2003}")
  is_blank = text.chars.all(char => char.is_space())
  expect Check.not_blank.accepts(:text("{padding}{text}{padding}")) != is_blank
}

test "an integer is compared exactly with bounds that are negative or have a fraction" {
  for low in -9..=9 {
    for high in low..=9 {
      quarters = Check.number_between(F64(low) / 4.0, F64(high) / 4.0)
      for number in -3..=3 {
        expect quarters.accepts(:int(number)) == (low <= 4 * number <= high)
      }
    }
  }
}

test "blank text and lengths go by Unicode" {
  expect not Check.not_blank.accepts(:text(each("", " \t\n", "\u{a0}\u{3000}")))
  expect Check.not_blank.accepts(:text(" a ")) and not Check.not_blank.accepts(:int(1))
  lengths = ["é", "éé", "ééé", "éééé"].map(text => Check.length_between(2, 3).accepts(:text(text)))
  expect lengths == [false, true, true, false]
}

test "a range includes its ends" {
  expected = [false, true, true, true, false]
  expect [0, 1, 2, 3, 4].map(n => Check.int_between(1, 3).accepts(:int(n))) == expected
  expect [0, 1, 2, 3, 4].map(n => Check.number_between(0.5, 3.5).accepts(:int(n))) == expected
  floats = [0.9, 1.0, 2.0, 3.0, 3.1]
  expect floats.map(x => Check.number_between(1.0, 3.0).accepts(:float(x))) == expected
  expect not Check.int_between(1, 3).accepts(:float(2.0))
  expect not Check.number_between(1.0, 3.0).accepts(:float(nan))
}

test "a large integer isn't rounded into a range" {
  edge = 1 << 53
  check = Check.number_between(-F64(edge), F64(edge))
  sign = each(1, -1)
  expect check.accepts(:int(sign * edge)) and not check.accepts(:int(sign * (edge + 1)))
  expect Check.number.accepts(:int(each(Int.min_value(), Int.max_value())))
  expect not Check.number_between(F64(Int.max_value()), 1e30).accepts(:int(Int.max_value()))
  expect not Check.number_between(-1e30, -1e19).accepts(:int(Int.min_value()))
}

test "a custom check calls its function" {
  check = Check.custom("even", is_even)
  expect check.accepts(:int(2)) and not check.accepts(:int(3)) and "{check}" == "even"
}

test "only an optional field may be absent, and it's still checked" {
  is_optional = each(false, true)
  rule = FieldRule { name: "n", check: :int, is_optional }
  expect rule.accepts(Record("a")) == is_optional
  expect rule.accepts(Record("a").field("n", :int(1)))
  expect not rule.accepts(Record("a").field("n", :text("1")))
}

test "values and checks print as a message needs them" {
  check = Check.one_of([:text("a\n\"b"), :int(3), :float(3.0), :float(0.5), :bool(true)])
  expect "{check}" == `one of "a\n\"b", 3, 3.0, 0.5, true`
  expect "{Check.one_of([:text("team")])}" == `"team"`
  expect "{Check.length_between(1, 8)}" == "text of 1 to 8 characters"
  expect "{Check.number_between(0.0, 0.5)}" == "a number from 0 to 0.5"
}

test "a huge float doesn't print as an integer, and no text can break a line" {
  expect "{Value.float(-1e19)} {Value.float(1e300)}" == "-10000000000000000000.0 1e+300"
  expect "{Value.text("é\u{1b}\u{85}\u{2028}\u{202e}")}" == `"é\u001b\u0085\u2028\u202e"`
}

test "a shape may link to itself, or to a later one" {
  first = Shape("A").links("next", at_least: 1, to: "B").links("same", at_least: 1, to: "A")
  expect Schema([first, Shape("B")]).shapes.keys() == ["A", "B"]
}

test "a schema refuses a repeated name, and a link to a shape that it lacks" {
  expect Schema([Shape("A"), Shape("B"), Shape("A")]) fails :duplicate_shape("A")
  expect Schema([Shape("A").links("next", at_least: 0, to: "a")]) fails :unknown_target("A", _)
}

test "a schema refuses a range with nothing in it" {
  check: Check = each(
    :int_between(2, 1),
    :length_between(2, 1),
    :number_between(2.0, 1.0),
    :number_between(nan, 1.0),
    :number_between(1.0, nan),
  )
  expect Schema([Shape("A").optional_field("n", check)]) fails :empty_range("A", "n")
}

test "a slip is found in a later rule of a later shape, and its message names it" {
  sound = Shape("B").field("m", :int).links("up", at_least: 1, to: "A")
  (shape, message) = each(
    (sound.links("down", at_least: 1, to: "C"), "B links to C, but no shape has that name"),
    (sound.field("n", :int_between(1, 0)), "B gives its field n a range with nothing in it"),
  )
  expect Schema([Shape("A"), shape]) fails error and "{error}" == message
}

test "a range may hold one value" {
  check: Check = each(:int_between(1, 1), :length_between(0, 0), :number_between(1.0, 1.0))
  expect Schema([Shape("A").field("n", check)]).shapes.size == 1
}

test "of several slips, a repeated name comes first, then a link, a field and a selector" {
  unlinked = Shape("A").applies_where("s", :int_between(2, 1)).field("n", :int_between(2, 1))
  linking = unlinked.links("to", at_least: 1, to: "B")
  expect Schema([linking, Shape("A")]) fails twice and "{twice}" == "two shapes are named A"
  expect Schema([linking]) fails unknown
    and "{unknown}" == "A links to B, but no shape has that name"
  expect Schema([unlinked]) fails empty
    and "{empty}" == "A gives its field n a range with nothing in it"
}
