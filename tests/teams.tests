// The example from SPEC.md, which several tests share.

import shapes { Record, Schema, Shape }

pub fn team_schema() -> Schema {
  Schema([
    Shape("Team").field("title", :not_blank).links("member", at_least: 2, to: "Member"),
    Shape("Member").field("age", :int_between(18, 120)).links("team", at_least: 1, to: "Team"),
  ])
}

pub fn team(id: Str, members: [Str]) -> Record {
  var record = Record(id).field("title", :text("The {id} team"))
  for name in members { record = record.link("member", name) }
  record
}

pub fn member(id: Str, age: Int, teams: [Str]) -> Record {
  var record = Record(id).field("age", :int(age))
  for name in teams { record = record.link("team", name) }
  record
}
