// Checks on a record's own fields.

part of shapes

// What a field's value has to be. Every range includes both of its ends.
pub type Check =
  | anything
  | text
  | not_blank                   // Text that isn't all whitespace.
  | length_between(Size, Size)  // Text with that many Unicode code points.
  | int
  | int_between(Int, Int)
  | number  // An integer, or a float that isn't NaN.
  | number_between(F64, F64)
  | bool
  | one_of(List<Value>)              // Of the same kind too, so 1 isn't 1.0.
  | custom(Text, fn(Value) -> Bool)  // The text completes "must be …" in an explanation.

pub fn Check.accepts(self, value: Value) -> Bool {
  // Blank text, and whether an integer lies between two floats, are left to the tests.
  claim match value {
    :text(text) => self is :not_blank or result == @admits_text(text)
    :int(number) => self is :number_between(_, _) or result == @admits_int(number)
    :float(number) => result == @admits_float(number)
    :bool(flag) => result == @admits_bool(flag)
  }

  // Nobody is refused for giving the very value that was asked for.
  claim if self is :one_of(choices) and any choice in choices { identical(choice, value) } {
    result
  }

  match self {
    :anything => true
    :text => value is :text(_)
    :not_blank => value is :text(text) and not unicode.trim(text).is_empty()
    :length_between(low, high) => value is :text(text) and low <= text.char_count() <= high
    :int => value is :int(_)
    :int_between(low, high) => value is :int(number) and low <= number <= high
    :number => is_between(value, -F64.infinity(), F64.infinity())
    :number_between(low, high) => is_between(value, low, high)
    :bool => value is :bool(_)
    :one_of(choices) => choices.any(choice => is_same_value(choice, value))
    :custom(_, passes) => passes(value)
  }
}

fn Check.has_empty_range(self) -> Bool {
  claim result != has_ordered_bounds(self)

  match self {
    :length_between(low, high) => low > high
    :int_between(low, high) => low > high
    :number_between(low, high) => low > high or low.is_nan() or high.is_nan()
    :anything | :text | :not_blank | :int | :number | :bool | :one_of(_) | :custom(_, _) => false
  }
}

// Each refusal repeats its check, so a long list of choices would bury the explanation.
const most_choices_in_full = 10
const choices_in_sample = 5

// Prints the words that complete "must be …".
Check is Shown {
  fn text(self) -> Text {
    match self {
      :anything => "present"
      :text => "text"
      :not_blank => "text that isn't blank"
      :length_between(low, high) => "text of {low} to {high} characters"
      :int => "an integer"
      :int_between(low, high) => "an integer from {low} to {high}"
      :number => "a number"
      :number_between(low, high) => "a number from {bound_text(low)} to {bound_text(high)}"
      :bool => "true or false"
      :one_of([]) => "one of an empty list"
      :one_of([only]) => "{only}"
      :one_of(choices) if choices.size <= most_choices_in_full => "one of {value_list(choices)}"
      :one_of(choices) => {
        sample = value_list(choices[..choices_in_sample])
        "one of {choices.size.with_commas()} choices, starting with {sample}"
      }
      :custom(description, _) => escaped(description)
    }
  }
}

fn value_list(values: [Value]) -> Text { values.map(value => "{value}").join(", ") }

fn is_between(value: Value, low: F64, high: F64) -> Bool {
  match value {
    :float(number) => low <= number <= high
    :int(number) => is_at_least(number, low) and is_at_most(number, high)
    :text(_) | :bool(_) => false
  }
}

// These two compare exactly. Converting the integer to a float would round a large one, perhaps
// into range. A bound that doesn't fit in an Int is beyond every integer, on the side of its sign.
fn is_at_least(number: Int, bound: F64) -> Bool {
  if bound.ceil().to_int() is some(least) { number >= least } else { bound < 0.0 }
}

fn is_at_most(number: Int, bound: F64) -> Bool {
  if bound.floor().to_int() is some(most) { number <= most } else { bound > 0.0 }
}

// An optional field may be absent, but has to pass the check if it's there.
pub data FieldRule { name: Text, check: Check, is_optional: Bool = false }

fn FieldRule.accepts(self, record: Record) -> Bool {
  claim result == passes_field(record, self)

  if record.fields.get(@name) is some(value) { @check.accepts(value) } else { @is_optional }
}

// Picks out the records that have the named field, with a value that passes the check.
pub data Selector { name: Text, check: Check }

fn Selector.accepts(self, record: Record) -> Bool {
  claim result == (record.fields.get(@name) is some(value) and passes_check(value, @check))

  record.fields.get(@name) is some(value) and @check.accepts(value)
}
