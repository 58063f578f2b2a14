// Validates two teams whose members link back to them, and explains why one of them is refused.

import shapes { Record, Schema, Shape }

fn person(id: Str, age: Int, team: Str) -> Record {
  Record(id).field("age", :int(age)).link("team", team)
}

fn main() {
  schema = Schema([
    Shape("Team").field("title", :not_blank).links("member", at_least: 2, to: "Member"),
    Shape("Member").field("age", :int_between(18, 120)).links("team", at_least: 1, to: "Team"),
  ])

  report = schema.validate([
    Record("red").field("title", :text("Red Kites")).link("member", "ann").link("member", "bo"),
    person("ann", 34, "red"),
    person("bo", 27, "red"),
    Record("blue").field("title", :text("Blue Jays")).link("member", "cy").link("member", "di"),
    person("cy", 41, "blue"),
    person("di", 7, "blue"),
  ])

  for id, _ in report.records {
    found = report.shapes_of(id)
    Console.print("{id}: {if found.is_empty() { "no shape" } else { found.join(", ") }}")
  }

  Console.print("")
  Console.print(report.explain("cy", "Member"))
}
