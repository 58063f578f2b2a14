// The example from SPEC.md, which several tests share.

import shapes { Check, Record, Schema, Shape }

pub fn team_schema() -> Schema {
  Schema([
    Shape("Team").field("title", :not_blank).links("member", at_least: 2, to: "Member"),
    Shape("Member").field("age", :int_between(18, 120)).links("team", at_least: 1, to: "Team"),
  ])
}

pub fn team(id: Str, members: [Str]) -> Record {
  var record = Record(id).field("title", :text("The {id} team"))
  for name in members { record = record.link("member", name) }
  record
}

pub fn member(id: Str, age: Int, teams: [Str]) -> Record {
  var record = Record(id).field("age", :int(age))
  for name in teams { record = record.link("team", name) }
  record
}

// For an audit, records have a kind, which says whether they ought to be teams or members.

pub fn exactly(text: Str) -> Check { :one_of([:text(text)]) }

pub fn of_kind(id: Str, kind: Str) -> Record { Record(id).field("kind", :text(kind)) }

pub fn blue_person(id: Str, age: Int) -> Record {
  of_kind(id, "person").field("age", :int(age)).link("team", "blue")
}

pub fn team_by_kind() -> Shape {
  Shape("Team").applies_where("kind", exactly("team")).links("member", at_least: 2, to: "Member")
}

pub fn member_by_kind() -> Shape {
  Shape("Member")
    .applies_where("kind", exactly("person"))
    .field("age", :int_between(18, 120))
    .links("team", at_least: 1, to: "Team")
}
