// Which records get which shapes, and the questions that ask.

import shapes { DuplicateRecord, Record, Schema, Shape }
import ./teams { member, team, team_schema }

test "a team and its members hold each other up" {
  report = team_schema()
    .validate([team("red", ["ann", "bo"]), member("ann", 30, ["red"]), member("bo", 18, ["red"])])
  expect report.shapes_of("red") == ["Team"] and report.records_of("Member") == ["ann", "bo"]
  expect report.conforms("ann", "Member") and not report.conforms("ann", "Team")
}

test "one bad field brings down all that depended on it, and nothing else" {
  report = team_schema().validate([
    team("red", ["ann", "bo", "cy"]),
    team("blue", ["bo", "kid"]),
    team("green", ["cy", "di"]),
    member("ann", 30, ["red"]),
    member("bo", 30, ["blue", "red"]),
    member("cy", 30, ["blue"]),
    member("di", 30, ["green"]),
    member("kid", 17, ["red"]),
  ])
  expect report.records_of("Team") == ["red"] and report.records_of("Member") == ["ann", "bo"]
}

test "a repeated link, a dangling one, and one of the wrong shape or label don't make a second" {
  red = each(
    team("red", ["ann", "ann"]),
    team("red", ["ann", "nobody"]),
    team("red", ["ann", "red"]),
    team("red", ["ann"]).link("fan", "bo"),
  )
  report = team_schema().validate([red, member("ann", 30, ["red"]), member("bo", 30, ["red"])])
  expect report.records_of("Team") == [] and report.records_of("Member") == []
}

test "a record may link to itself, and have several shapes" {
  schema = Schema([
    Shape("Loop").links("next", at_least: 1, to: "Loop"),
    Shape("Fork").links("next", at_least: 2, to: "Any"),
    Shape("Any").links("next", at_least: 0, to: "Fork"),
  ])
  report = schema.validate([Record("a").link("next", "a"), Record("")])
  expect report.shapes_of("a") == ["Loop", "Any"] and report.shapes_of("") == ["Any"]
}

test "there may be no records, or no shapes" {
  expect team_schema().validate([]).records_of("Team") == []
  expect Schema([]).validate([Record("a")]).shapes_of("a") == []
}

test "two records can't share an id" {
  records: List<Record> = [Record("a"), Record("b"), Record("a")]
  expect team_schema().validate(records) fails DuplicateRecord { id: "a" }
}

test "a misspelled name isn't taken for a refusal" {
  report = team_schema().validate([Record("a")])
  expect report.conforms("b", "Team") fails :unknown_record("b")
  expect report.conforms("a", "team") fails :unknown_shape("team")
  expect report.shapes_of("b") fails :unknown_record("b")
  expect report.records_of("team") fails :unknown_shape("team")
}

test "shapes and refusals are in the schema's order, and records in the order they were given" {
  schema = Schema(["M", "Z", "A", "Q"].map(name => Shape(name).field("n", :int)))
  report = schema.validate(
    ["m", "z", "a", "q"].map(id => Record(id).field("n", :int(0))) + [Record("empty")]
  )
  expect report.shapes_of("a") == ["M", "Z", "A", "Q"]
  expect report.refusals_of("empty").map(refusal => refusal.shape) == ["M", "Z", "A", "Q"]
  expect report.records_of("A") == ["m", "z", "a", "q"]
}

test "if the id and the shape are both unknown, the id is named" {
  report = Schema([Shape("S")]).validate([Record("a")])
  expect report.conforms("b", "T") fails asked and "{asked}" == `no record has the id "b"`
  expect report.explain("b", "T") fails explained and "{explained}" == `no record has the id "b"`
}
