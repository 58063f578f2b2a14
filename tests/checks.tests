// Which values each check accepts.

import shapes { Check, FieldRule, Record, Schema, Shape, Value }

const nan = 0.0 / 0.0

fn is_even(value: Value) -> Bool { value is :int(number) and number % 2 == 0 }

test "a check of a kind accepts just that kind" {
  values: List<Value> = [:text("1"), :int(1), :float(1.0), :bool(true), :float(nan)]
  expect values.map(v => Check.anything.accepts(v)) == [true, true, true, true, true]
  expect values.map(v => Check.text.accepts(v)) == [true, false, false, false, false]
  expect values.map(v => Check.int.accepts(v)) == [false, true, false, false, false]
  expect values.map(v => Check.number.accepts(v)) == [false, true, true, false, false]
  expect values.map(v => Check.bool.accepts(v)) == [false, false, false, true, false]
  expect values.map(v => Check.one_of([:int(1)]).accepts(v)) == [false, true, false, false, false]
}

test "a number may be infinite, and a range has an infinity only if it reaches that far" {
  infinity = F64.infinity()
  value = Value.float(each(infinity, -infinity))
  expect Check.number.accepts(value) and Check.number_between(-infinity, infinity).accepts(value)
  expect not Check.number_between(-F64.max_value(), F64.max_value()).accepts(value)
}

test "any of the choices is accepted, and nothing else" {
  choices: List<Value> = [:text("red"), :int(1), :float(2.0), :bool(false), :text("blue")]
  others: List<Value> = [:text("Red"), :float(1.0), :int(2), :bool(true), :text("")]
  expect choices.all(value => Check.one_of(choices).accepts(value))
  expect not others.any(value => Check.one_of(choices).accepts(value))
  expect not choices.any(value => Check.one_of([]).accepts(value))
}

test "a NaN is accepted where it's one of the choices, and the two zeros are one value" {
  unknown = Value.float(each(nan, -nan))
  expect Check.one_of([:float(0.0), :float(nan)]).accepts(unknown)
  expect not Check.one_of([:float(0.0), :text("NaN")]).accepts(unknown)
  expect not Check.one_of([unknown]).accepts(:float(0.0))
  expect Check.one_of([:float(0.0)]).accepts(:float(-0.0))
}

test "text is blank just when all of it is whitespace" (text: Text) {
  padding = each("", " \n", "\u{2003}")
  is_blank = text.chars.all(char => char.is_space())
  expect Check.not_blank.accepts(:text("{padding}{text}{padding}")) != is_blank
}

test "an integer is compared exactly with bounds that are negative or have a fraction" {
  for low in -9..=9 {
    for high in low..=9 {
      quarters = Check.number_between(F64(low) / 4.0, F64(high) / 4.0)
      for number in -3..=3 {
        expect quarters.accepts(:int(number)) == (low <= 4 * number <= high)
      }
    }
  }
}

test "blank text and lengths go by Unicode" {
  expect not Check.not_blank.accepts(:text(each("", " \t\n", "\u{a0}\u{3000}")))
  expect Check.not_blank.accepts(:text(" a ")) and not Check.not_blank.accepts(:int(1))
  lengths = ["é", "éé", "ééé", "éééé"].map(text => Check.length_between(2, 3).accepts(:text(text)))
  expect lengths == [false, true, true, false]
}

test "a range includes its ends" {
  expected = [false, true, true, true, false]
  expect [0, 1, 2, 3, 4].map(n => Check.int_between(1, 3).accepts(:int(n))) == expected
  expect [0, 1, 2, 3, 4].map(n => Check.number_between(0.5, 3.5).accepts(:int(n))) == expected
  floats = [0.9, 1.0, 2.0, 3.0, 3.1]
  expect floats.map(x => Check.number_between(1.0, 3.0).accepts(:float(x))) == expected
  expect not Check.int_between(1, 3).accepts(:float(2.0))
  expect not Check.number_between(1.0, 3.0).accepts(:float(nan))
}

test "a large integer isn't rounded into a range" {
  edge = 1 << 53
  check = Check.number_between(-F64(edge), F64(edge))
  sign = each(1, -1)
  expect check.accepts(:int(sign * edge)) and not check.accepts(:int(sign * (edge + 1)))
  expect Check.number.accepts(:int(each(Int.min_value(), Int.max_value())))
  expect not Check.number_between(F64(Int.max_value()), 1e30).accepts(:int(Int.max_value()))
  expect not Check.number_between(-1e30, -1e19).accepts(:int(Int.min_value()))
}

test "a custom check calls its function" {
  check = Check.custom("even", is_even)
  expect check.accepts(:int(2)) and not check.accepts(:int(3)) and "{check}" == "even"
}

test "only an optional field may be absent, and it's still checked" {
  is_optional = each(false, true)
  rule = FieldRule { name: "n", check: :int, is_optional }
  report = Schema([Shape { name: "S", field_rules: [rule] }]).validate([
    Record("absent"),
    Record("good").field("n", :int(1)),
    Record("bad").field("n", :text("1")),
  ])
  expect report.conforms("absent", "S") == is_optional
  expect report.conforms("good", "S") and not report.conforms("bad", "S")
}
