#!/bin/sh
# Releases and runs README.md's example of records that come in parts, under the limit on panics that
# README.md says an importer can set.
set -eu

package=$PWD
folder=$(mktemp -d)
trap 'rm -rf "$folder"' EXIT

stet new "$folder/joiner" tool empty
cd "$folder/joiner"
stet add "$package" local/shapes

cat > src/main.stet <<'END'
must only panic explicitly

import local/shapes { Record, Schema, Shape }

fn main() {
  schema = Schema([
    Shape("Team").links("member", at_least: 2, to: "Member"),
    Shape("Member").field("age", :int_between(18, 120)).links("team", at_least: 1, to: "Team"),
  ])

  personnel: List<Record> = [
    Record("di").field("age", :int(30)),
    Record("cy").field("age", :int(41)),
  ]

  var roster = List<Record>()
  for (team, person) in [("blue", "cy"), ("blue", "di")] {
    roster.push(Record(team).link("member", person))
    roster.push(Record(person).link("team", team))
  }

  report = schema.validate_parts(personnel + roster)
  Console.print(report.records_of("Member").join(", "))
}
END

stet release
out/main > printed
diff - printed <<'END'
di, cy
END
