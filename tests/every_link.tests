// The rule that every link under a label is to a record of some shape.

import shapes { LinkRule, Record, Schema, Shape, Shortage }

fn every_link_schema() -> Schema {
  Schema([Shape("Node").field("ok", :anything).every_link("next", to: "Node")])
}

fn node(id: Str, next: [Str]) -> Record {
  var record = Record(id).field("ok", :bool(true))
  for to in next { record.add_link("next", to) }
  record
}

test "having no links under the label meets a rule for every link" {
  report = every_link_schema().validate([node("a", []), node("b", []).link("other", "ghost")])
  expect report.records_of("Node") == ["a", "b"]
}

test "sound cycles meet a rule for every link" {
  report = every_link_schema().validate([node("a", ["b", "c"]), node("b", ["a"]), node("c", ["c"])])
  expect report.records_of("Node") == ["a", "b", "c"]
}

test "a link to no record breaks a rule for every link in round 0" {
  report = every_link_schema().validate([node("a", ["bad", "ghost", "a"]), Record("bad")])
  refusal = try report.refusal("a", "Node")
  rule = LinkRule { label: "next", at_least: 0, shape: "Node", is_for_every_link: true }
  shortage = Shortage { rule, remaining: ["bad", "a"], refused: [], dangling: ["ghost"] }
  expect refusal.round == 0 and refusal.causes == [:shortage(shortage)]
  expect "{shortage}" == `next needs every link to be to Node; no such record: "ghost"`
}

test "one refused link breaks a rule for every link, however many are sound" {
  report =
    every_link_schema().validate([node("a", ["a", "bad", "b"]), node("b", []), Record("bad")])
  expect report.records_of("Node") == ["b"]
  expect report.explain("a", "Node") == """
    "a" is refused as Node:
      next needs every link to be to Node; refused: "bad"
    "bad" is refused as Node:
      ok is missing, but must be present
    """
}

test "both kinds of shortage come in the order of the link rules, after the fields" {
  shape = Shape("S")
    .every_link("z", to: "S")
    .links("z", at_least: 1, to: "S")
    .every_link("a\n", to: " T")
    .field("n", :int)
  report = Schema([shape, Shape(" T")]).validate([Record("r").link("a\n", "x").link("z", "y")])
  expect report.explain("r", "S").lines() == [
    `"r" is refused as S:`,
    `  n is missing, but must be an integer`,
    `  z needs every link to be to S; no such record: "y"`,
    `  z needs 1 link to S, but has none; no such record: "y"`,
    `  "a\n" needs every link to be to " T"; no such record: "x"`,
  ]
}

test "a schema refuses a rule for every link to a shape that it lacks" {
  expect Schema([Shape("A").every_link("next", to: "B")]) fails error
    and "{error}" == "A links to B, but no shape has that name"
}
