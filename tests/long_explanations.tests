// However long an explanation gets, it shows every cause and every record that a cause names.

import shapes { Record, Schema, Shape }

// A team whose first members exist but have no age, and whose others don't exist.
fn explain_team(count: Size) -> Text {
  schema = Schema([
    Shape("Team").links("member", at_least: 1, to: "Member"),
    Shape("Member").field("age", :int),
  ])

  var team = Record("t")
  for prefix in ["m", "g"] {
    for n in 1..=count { team.add_link("member", "{prefix}{n}") }
  }

  members = List.filled_by(count, at => Record("m{at + 1}"))
  schema.validate([team] + members).explain("t", "Team")
}

test "a shortage names twelve refused links, and twelve links to no record" {
  explanation = explain_team(12)
  expect explanation.lines().size == 26
  expect explanation.lines()[1]
    == "  member needs 1 link to Member, but has none"
      + `; refused: "m1", "m2", "m3", "m4", "m5", "m6", "m7", "m8", "m9", "m10", "m11", "m12"`
      + `; no such record: "g1", "g2", "g3", "g4", "g5", "g6", "g7", "g8", "g9", "g10", "g11", "g12"`
}

test "a shortage names any number of links, and each refused one is then explained" {
  count = each(1, 12, 1_200)
  var refused = `"m1"`, dangling = `"g1"`
  for n in 2..=count {
    refused.add(", \"m{n}\"")
    dangling.add(", \"g{n}\"")
  }

  var expected: List<Text> = [
    `"t" is refused as Team:`,
    "  member needs 1 link to Member, but has none; refused: {refused}; no such record: {dangling}",
  ]
  for n in 1..=count {
    expected.push("\"m{n}\" is refused as Member:")
    expected.push("  age is missing, but must be an integer")
  }

  expect explain_team(count) == expected.join("\n")
}

test "a refusal has a line for each missing field" {
  count = each(12, 1_200)
  var form = Shape("Form"), expected = `"a" is refused as Form:`
  for n in 1..=count {
    form = form.field("f{n}", :int)
    expected.add("\n  f{n} is missing, but must be an integer")
  }

  explanation = Schema([form]).validate([Record("a")]).explain("a", "Form")
  expect explanation == expected and explanation.lines().size == count + 1
}

test "a refusal has a line for each bad field, and then for each shortage" {
  var form = Shape("Form"), record = Record("a"), bad_fields = "", shortages = ""
  for n in 1..=1_200 {
    form = form.field("f{n}", :text).links("l{n}", at_least: 1, to: "Form")
    record = record.field("f{n}", :int(n))
    bad_fields.add("\n  f{n} is {n}, but must be text")
    shortages.add("\n  l{n} needs 1 link to Form, but has none")
  }

  expect Schema([form]).validate([record]).explain("a", "Form")
    == "\"a\" is refused as Form:{bad_fields}{shortages}"
}

test "a shortage of one link in 1,200 gives both counts with commas" {
  var hub = Record("hub")
  others = List.filled_by(1_199, at => Record("r{at}"))
  for other in others { hub.add_link("to", other.id) }
  schema = Schema([Shape("Hub").links("to", at_least: 1_200, to: "Any"), Shape("Any")])
  refusal = try schema.validate([hub] + others).refusal("hub", "Hub")
  expect refusal.causes.map(cause => "{cause}")
    == ["to needs 1,200 links to Any, but has at most 1,199"]
}
