// A long list of choices is shortened in messages, and nowhere else.

import shapes { Check, Record, Report, Schema, Shape, Value }

fn integers_up_to(last: Size) -> List<Value> { List.filled_by(last, at => Value.int(at + 1)) }

fn validate_field(name: Str, choices: [Value], records: [Record]) -> Report {
  Schema([Shape("P").field(name, :one_of(choices))]).validate(records)
}

test "ten choices print in full, and eleven are shortened, even if they repeat" {
  (choices, words) = each(
    (integers_up_to(10), "one of 1, 2, 3, 4, 5, 6, 7, 8, 9, 10"),
    (integers_up_to(11), "one of 11 choices, starting with 1, 2, 3, 4, 5"),
    (List.filled(11, Value.int(7)), "one of 11 choices, starting with 7, 7, 7, 7, 7"),
  )
  report = validate_field("n", choices, [Record("a").field("n", :int(0))])
  expect report.explain("a", "P").lines()
    == [`"a" is refused as P:`, "  n is 0, but must be {words}"]
}

test "each choice is accepted, whether or not a message would show it" {
  count = each(10, 11, 1_200)
  records = List.filled_by(count + 2, n => Record("r{n}").field("n", :int(n)))
  report = validate_field("n", integers_up_to(count), records)
  expect report.records_of("P") == List.filled_by(count, at => "r{at + 1}")
}

test "a cause holds all the choices that its message leaves out" {
  codes = List.filled_by(1_200, at => Value.text("C{at}"))
  report = validate_field("code", codes, [Record("a"), Record("b").field("code", :text("C1199"))])
  expect report.refusal("a", "P") is some(refusal)
    and refusal.causes is [cause]
    and cause is :missing_field(broken)
    and broken.rule().check is :one_of(held)
    and held == codes
    and "{cause}"
      == `code is missing, but must be one of 1,200 choices, starting with "C0", "C1", "C2", "C3", "C4"`
  expect report.conforms("b", "P")
}

test "the first five choices keep their order, and print as they would in a short list" {
  first: List<Value> = [:text("z\n\""), :float(3.0), :int(1_000), :bool(true), :float(0.5)]
  expect "{Check.one_of(first + integers_up_to(6))}"
    == `one of 11 choices, starting with "z\n\"", 3.0, 1000, true, 0.5`
}
