// The values that fields hold: when two are the same, and how they print.

part of shapes

pub type Value = text(Text) | int(Int) | float(F64) | bool(Bool)

// "The same value" has two meanings, which differ only on the zeros. By both, every NaN is one
// value, though to == a NaN isn't even the same as itself.

// Whether a value matches a choice of a `:one_of`. 0.0 and -0.0 do.
fn is_same_value(one: Value, other: Value) -> Bool {
  one == other or (one is :float(a) and other is :float(b) and a.is_nan() and b.is_nan())
}

// Whether two parts agree on a field. 0.0 and -0.0 don't, since a custom check can tell them apart.
// Every NaN has the same bits.
fn is_identical(one: Value, other: Value) -> Bool {
  if one is :float(a) and other is :float(b) { a.bits() == b.bits() } else { one == other }
}

Value is Shown {
  fn text(self) -> Text {
    match self {
      :text(text) => quoted(text)
      :int(number) => "{number}"
      :float(number) => float_text(number)
      :bool(flag) => "{flag}"
    }
  }
}

// Shows a float that's a value. A whole one keeps its point, or it would look like the integer that
// it isn't, and -0.0 keeps its sign, since it isn't identical to 0.0.
fn float_text(number: F64) -> Text {
  if number.bits() == (-0.0).bits() { return "-0.0" }
  if whole_digits(number) is some(digits) { "{digits}.0" } else { "{number}" }
}

// Shows a float that's a range's bound. A whole one has no point, since the range takes integers
// too, and -0.0 has no sign, since either zero makes the same range.
fn bound_text(bound: F64) -> Text {
  if bound == 0.0 { return "0" }
  whole_digits(bound) else "{bound}"
}

// Returns the exact digits of a float that prints as an integer. A large one usually prints with
// its last digits rounded, which could put it on the wrong side of an integer in the same message.
fn whole_digits(number: F64) -> Text? {
  is_whole = "{number}".trim_prefix("-").bytes.all(byte => byte.is_digit())
  if is_whole { number.to_fixed(0) } else { none }
}
