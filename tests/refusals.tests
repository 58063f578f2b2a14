// The round and the causes of a refusal.

import shapes { Cause, FieldRule, LinkRule, Record, Schema, Shape, Shortage, Value }
import ./teams { member, team, team_schema }

fn members_short(
  take remaining: List<Text>,
  take refused: List<Text>,
  take dangling: List<Text>,
) -> Cause {
  rule = LinkRule { label: "member", at_least: 2, shape: "Member" }
  :shortage(Shortage { rule, remaining, refused, dangling })
}

test "a refusal has the bad value, and the check that it failed" {
  report = team_schema().validate([member("kid", 9, ["kid"])])
  refusal = try report.refusal("kid", "Member")
  rule = FieldRule { name: "age", check: :int_between(18, 120) }
  expect refusal.round == 0
    and refusal.causes is [:bad_field(broken, :int(9))]
    and broken.rule() == rule
}

// A schema can be a constant, which it couldn't if it held anything frozen.
const two_shapes: Schema = Schema([
  Shape("A").field("a", :int).field("b", :text),
  Shape("B").field("b", :text).field("c", :bool).optional_field("c", :int),
])

fn causes_as(shape: Str) -> List<Cause> {
  two_shapes.validate([Record("r").field("c", :bool(true))]).trace("r", shape)[0].causes
}

test "each cause has its own rule, even after its report is gone" {
  expect causes_as("B") is [:missing_field(first), :bad_field(second, _)]
    and first.rule() == FieldRule { name: "b", check: :text }
    and second.rule() == FieldRule { name: "c", check: :int, is_optional: true }
}

test "causes are compared by their rules, and not by where those are in a schema" {
  expect causes_as("A")[1] == causes_as("B")[0] and causes_as("A")[0] != causes_as("B")[0]
}

test "a refusal has every rule that was broken, with fields first" {
  refusal = try team_schema().validate([Record("red")]).refusal("red", "Team")
  title = FieldRule { name: "title", check: :not_blank }
  expect refusal.causes is [:missing_field(broken), shortage]
    and broken.rule() == title
    and shortage == members_short([], [], [])
}

test "a refusal lists several rules of each kind in their order, and none that was met" {
  shape = Shape("S")
    .links("x", at_least: 1, to: "S")
    .field("c", :int)
    .field("fine", :bool)
    .field("a", :int)
    .links("met", at_least: 1, to: "S")
    .optional_field("a", :text)
    .links("w", at_least: 2, to: "S")
  record = Record("r").field("a", :bool(true)).field("fine", :bool(true)).link("met", "r")
  refusal = try Schema([shape]).validate([record]).refusal("r", "S")
  expect refusal.causes.map(cause => "{cause}") == [
    "c is missing, but must be an integer",
    "a is true, but must be an integer",
    "a is true, but must be text",
    "x needs 1 link to S, but has none",
    "w needs 2 links to S, but has none",
  ]
}

test "a shortage says what became of each link" {
  report = team_schema().validate([
    team("red", ["ghost", "kid", "ann"]),
    member("ann", 30, ["red"]),
    member("kid", 9, ["red"]),
  ])
  refusal = try report.refusal("red", "Team")
  expect refusal.round == 1 and refusal.causes == [members_short(["ann"], ["kid"], ["ghost"])]

  // Ann was refused because of the team, so the team's refusal mustn't blame her.
  expect report.refusal("ann", "Member")?.round == 2
}

test "two records that are refused in one round don't blame each other" {
  schema = Schema([Shape("Pair").field("ok", :anything).links("to", at_least: 2, to: "Pair")])
  report = schema.validate([
    Record("a").field("ok", :bool(true)).link("to", "b").link("to", "bad"),
    Record("b").field("ok", :bool(true)).link("to", "a").link("to", "bad"),
    Record("bad"),
  ])
  refusal = try report.refusal(each("a", "b"), "Pair")
  expect refusal.causes is [:shortage(shortage)] and shortage.refused == ["bad"]
}

test "a record has a refusal for just the shapes that it lacks" {
  report = team_schema()
    .validate([team("red", ["ann", "bo"]), member("ann", 30, ["red"]), member("bo", 30, ["red"])])
  expect report.refusal("red", "Team") is none
  expect report.refusals_of("red").map(refusal => refusal.shape) == ["Member"]
  expect report.refusal("blue", "Team") fails :unknown_record("blue")
  expect report.refusal("red", "Club") fails :unknown_shape("Club")
  expect report.refusals_of("blue") fails :unknown_record("blue")
}

fn is_not_text(value: Value) -> Bool { value is not :text(_) }

test "a custom check is given a value that an earlier rule for its field refused" {
  shape = Shape("S").field("n", :int).field("n", :custom("other than text", is_not_text))
  refusal = try Schema([shape]).validate([Record("r").field("n", :text("1"))]).refusal("r", "S")
  expect refusal.causes.map(cause => "{cause}")
    == [`n is "1", but must be an integer`, `n is "1", but must be other than text`]
}
