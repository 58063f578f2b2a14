#!/bin/sh
# A program that imports the package can say `must only panic explicitly`, and still be released.
. test/support/releases.sh

cat > src/main.stet <<'END'
must only panic explicitly

import local/shapes { Record, Schema, Shape }

fn main() {
  schema = Schema([
    Shape("Team").links("member", at_least: 2, to: "Member"),
    Shape("Member").field("age", :int_between(18, 120)).links("team", at_least: 1, to: "Team"),
  ])

  personnel: List<Record> = [
    Record("di").field("age", :int(30)),
    Record("cy").field("age", :int(41)),
  ]

  var roster = List<Record>()
  for (team, person) in [("blue", "cy"), ("blue", "di")] {
    roster.push(Record(team).link("member", person))
    roster.push(Record(person).link("team", team))
  }

  report = schema.validate_parts(personnel + roster)
  Console.print(report.records_of("Member").join(", "))
}
END

release_and_expect 'di, cy'
