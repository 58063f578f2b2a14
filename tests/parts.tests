// Records that come in parts. test/large.stet joins a million of them.

import shapes { FieldConflict, Record, Schema, Shape, Value }
import ./teams { blue_person, member_by_kind, of_kind, team_by_kind }

fn schema_by_kind() -> Schema { Schema([team_by_kind(), member_by_kind()]) }

fn five_parts() -> List<Record> {
  [
    of_kind("di", "person"),
    of_kind("blue", "team").link("member", "cy"),
    blue_person("cy", 41),
    Record("di").field("age", :int(30)).link("team", "blue"),
    Record("blue").link("member", "di"),
  ]
}

fn audit_words(parts: List<Record>) -> Text { "{schema_by_kind().validate_parts(parts).audit()}" }

test "parts make whole records, each in the place of its first part" {
  expect audit_words(five_parts()) == "passed: 3 records"
  expect schema_by_kind().validate_parts(five_parts()).records_of("Member") == ["di", "cy"]
}

test "validate still takes a second part for a slip" {
  expect schema_by_kind().validate(five_parts()) fails error
    and "{error}" == `two records have the id "di"`
}

test "a link that two parts give counts once" {
  var parts = five_parts()
  parts[4] = Record("blue").link("member", "cy")
  expect audit_words(parts) == """
    failed: 1 problem, 2 knock-ons, 0 strays
    "blue" is refused as Team:
      member needs 2 links to Member, but has at most 1
    """
}

test "refusals and audits are about the whole records" {
  var parts = five_parts()
  for at in [2, 3] { parts[at].fields["age"] = :int(7) }
  refusal = schema_by_kind().validate_parts(parts).trace("blue", "Team")[0]
  expect refusal.causes.map(cause => "{cause}")
    == [`member needs 2 links to Member, but has none; refused: "cy", "di"`]
  expect audit_words(parts) == """
    failed: 2 problems, 1 knock-on, 0 strays
    "di" is refused as Member:
      age is 7, but must be an integer from 18 to 120
    "cy" is refused as Member:
      age is 7, but must be an integer from 18 to 120
    """
}

test "the same parts may come twice" {
  expect audit_words(five_parts() + five_parts()) == "passed: 3 records"
}

test "a part may have only its id, which is compared as it's spelled" {
  expect audit_words(five_parts() + [Record("di"), Record("Di")]) == """
    failed: 0 problems, 0 knock-ons, 1 stray
    no shape applies to "Di"
    """
}

test "no parts make no records" { expect audit_words([]) == "passed: 0 records" }

test "under each label, a link keeps the first place that a part gave it" {
  report = schema_by_kind().validate_parts([
    Record("a").link("x", "3").link("y", "2").link("x", "1"),
    Record("b").link("x", "9"),
    Record("a").link("z", "1").link("x", "4").link("x", "3").link("x", "2"),
    Record("a").link("y", "1").link("x", "1").link("y", "2"),
  ])

  expect report.records["a"].linked_ids("x") == ["3", "1", "4", "2"]
  expect report.records["a"].linked_ids("y") == ["2", "1"]
  expect report.records["a"].linked_ids("z") == ["1"]
}

test "a good age never hides a bad one, wherever its part comes" {
  at = each(0..=5)
  var parts = five_parts()
  parts.insert(at, Record("di").field("age", :int(7)))
  ages = if at <= 3 { "7 and 30" } else { "30 and 7" }
  expect schema_by_kind().validate_parts(parts) fails error
    and "{error}" == "the parts of \"di\" give age as both {ages}"
}

test "parts agree only on the very same value, even in a field that no shape mentions" {
  values: List<(Value, Text)> = [
    (:int(0), "0"),
    (:int(1), "1"),
    (:float(0.0), "0.0"),
    (:float(-0.0), "-0.0"),
    (:float(F64.nan()), "NaN"),
    (:text("0"), `"0"`),
    (:text(""), `""`),
    (:bool(false), "false"),
    (:bool(true), "true"),
  ]
  (earlier, earlier_words) = values[each(0..values.size)]
  (later, later_words) = values[each(0..values.size)]
  parts: List<Record> = [Record("a").field("f", earlier), Record("a").field("f", later)]
  if earlier_words == later_words {
    expect "{schema_by_kind().validate_parts(parts).records["a"].fields["f"]}" == "{earlier}"
  } else {
    expect schema_by_kind().validate_parts(parts) fails error
      and "{error}" == "the parts of \"a\" give f as both {earlier_words} and {later_words}"
  }
}

test "of several conflicts, the first that's met is named" {
  parts = five_parts() + [Record("cy").field("age", :int(42)), Record("di").field("age", :int(31))]
  expect schema_by_kind().validate_parts(parts) fails FieldConflict {
    id: "cy",
    field: "age",
    earlier: :int(41),
    later: :int(42),
  }
}

test "a part gives a field only the last value that it was set to" {
  schema = Schema([Shape("S").field("n", :int_between(2, 2))])
  first = Record("a").field("n", :int(1)).field("n", :int(2))
  expect schema.validate_parts([first, Record("a").field("n", :int(2))]).conforms("a", "S")
  expect schema.validate_parts([first, Record("a").field("n", :int(1))]) fails error
    and "{error}" == `the parts of "a" give n as both 2 and 1`
}
