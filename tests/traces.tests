// Following a refusal back to its root causes.

import shapes { Record, Schema, Shape }
import ./teams { member, team, team_schema }

test "an explanation leads from the refusal to the bad field" {
  report = team_schema().validate([
    team("red", ["ann", "kid", "ghost"]),
    member("ann", 30, ["red"]),
    member("kid", 9, ["red"]),
  ])
  expect report.explain("ann", "Member") == """
    "ann" is refused as Member:
      team needs 1 link to Team, but has none; refused: "red"
    "red" is refused as Team:
      member needs 2 links to Member, but has at most 1; refused: "kid"; no such record: "ghost"
    "kid" is refused as Member:
      age is 9, but must be an integer from 18 to 120
    """
}

test "an explanation can end at too few links, and an id can't add a line to it" {
  expect team_schema().validate([Record("a\nb")]).explain("a\nb", "Team") == """
    "a\\nb" is refused as Team:
      title is missing, but must be text that isn't blank
      member needs 2 links to Member, but has none
    """
}

test "a record that conforms has nothing to trace" {
  report = Schema([Shape("Any")]).validate([Record("a")])
  expect report.trace("a", "Any") == [] and report.explain("a", "Any") == `"a" conforms to Any`
  expect report.trace("b", "Any") fails :unknown_record("b")
  expect report.explain("a", "All") fails :unknown_shape("All")
}

fn one_link_schema() -> Schema { Schema([Shape("Node").links("to", at_least: 1, to: "Node")]) }

test "a refusal comes before those that it cites, even one that was found first" {
  report = one_link_schema().validate([
    Record("top").link("to", "end").link("to", "middle"),
    Record("middle").link("to", "end"),
    Record("end"),
  ])
  expect report.trace("top", "Node").map(refusal => refusal.id) == ["top", "middle", "end"]
}

test "a refusal that 2^60 paths lead to is traced once" {
  var records = List<Record>()
  for level in 0..=60 {
    for side in ["a", "b"] {
      records.push(Record("{side}{level}").link("to", "a{level + 1}").link("to", "b{level + 1}"))
    }
  }

  expect one_link_schema().validate(records).trace("a0", "Node").size == 1 + 2 * 60
}
