#!/bin/sh
# Releases and runs README.md's example of an audit.
set -eu

package=$PWD
folder=$(mktemp -d)
trap 'rm -rf "$folder"' EXIT

stet new "$folder/auditor" tool empty
cd "$folder/auditor"
stet add "$package" local/shapes

cat > src/main.stet <<'END'
import local/shapes { Record, Schema, Shape }

fn person(id: Str, age: Int) -> Record {
  Record(id).field("kind", :text("person")).field("age", :int(age)).link("team", "blue")
}

fn main() -> u8 {
  schema = Schema([
    Shape("Team")
      .applies_where("kind", :one_of([:text("team")]))
      .every_link("member", to: "Member"),
    Shape("Member")
      .applies_where("kind", :one_of([:text("person")]))
      .field("age", :int_between(18, 120))
      .links("team", at_least: 1, to: "Team"),
  ])

  report = schema.validate([
    Record("blue").field("kind", :text("team")).link("member", "cy").link("member", "di"),
    person("cy", 41),
    person("di", 7),
    Record("ed").field("kind", :text("persn")),
  ])

  audit = report.audit()
  Console.print("{audit}")
  if audit.passed() { 0 } else { 1 }
}
END

stet release
out/main > printed || echo "exit $?" >> printed
diff - printed <<'END'
failed: 1 problem, 2 knock-ons, 1 stray
"di" is refused as Member:
  age is 7, but must be an integer from 18 to 120
no shape applies to "ed"
exit 1
END
