// Audits of a small staff directory. test/large.stet has those of a million records.

import shapes { Audit, Check, Record, Refusal, Report, Schema, Shape, Value }

fn exactly(text: Str) -> Check { :one_of([:text(text)]) }

fn of_kind(id: Str, kind: Str) -> Record { Record(id).field("kind", :text(kind)) }

data Directory { shapes: List<Shape>, records: Map<Text, Record> = Map() }

fn Directory.add(edit self, take record: Record) { @records[copy record.id] = record }

fn Directory.report(self) -> Report { Schema(@shapes).validate(@records.values()) }

fn Directory.audit(self) -> Audit { @report().audit() }

fn blue_team() -> Directory {
  var directory = Directory {
    shapes: [
      Shape("Team")
        .applies_where("kind", exactly("team"))
        .links("member", at_least: 2, to: "Member")
        .every_link("member", to: "Member"),
      Shape("Member")
        .applies_where("kind", exactly("person"))
        .field("age", :int_between(18, 120))
        .links("team", at_least: 1, to: "Team"),
    ],
  }

  directory.add(of_kind("blue", "team"))
  for id in ["cy", "di", "ed"] {
    directory.records["blue"].add_link("member", id)
    directory.add(of_kind(id, "person").field("age", :int(30)).link("team", "blue"))
  }

  directory
}

fn with_departments(cys_grade: Int) -> Directory {
  var directory = blue_team()
  directory.shapes += [
    Shape("Dept").applies_where("kind", exactly("dept")).links("head", at_least: 1, to: "Boss"),
    Shape("Boss").field("grade", :int_between(5, 9)).links("team", at_least: 1, to: "Team"),
  ]
  for id in ["sales", "legal"] { directory.add(of_kind(id, "dept").link("head", "cy")) }
  directory.records["cy"].fields["grade"] = :int(cys_grade)
  directory
}

fn subjects(refusals: [Refusal]) -> Text {
  refusals.map(refusal => "{refusal.id} as {refusal.shape}").join(", ")
}

test "valid records pass an audit, with nothing in its lists" {
  audit = blue_team().audit()
  expect audit.passed()
  expect audit == Audit { record_count: 4, problems: [], knock_ons: [], cited: [], strays: [] }
}

test "no records at all pass an audit" {
  audit = Schema(each(blue_team().shapes, [])).validate([]).audit()
  expect audit.passed()
}

test "a bad age is the one problem, and all that it brings down are knock-ons" {
  var directory = blue_team()
  directory.records["di"].fields["age"] = :int(7)
  audit = directory.audit()
  expect not audit.passed() and subjects(audit.problems) == "di as Member"
  expect subjects(audit.knock_ons) == "blue as Team, cy as Member, ed as Member"
  expect audit.knock_ons[0].round == 1
  expect audit.knock_ons[0].causes.map(cause => "{cause}")
    == [`member needs every link to be to Member; refused: "di"`]
}

test "a team that lists a member who doesn't exist is a problem" {
  var directory = blue_team()
  directory.add(of_kind("blue", "team").link("member", "cy").link("member", "ghost"))
  audit = directory.audit()
  expect subjects(audit.problems) == "blue as Team" and audit.problems[0].round == 0
}

test "a link to the wrong kind of record is a problem, even beside a link to a failure" {
  var directory = blue_team()
  directory.records["di"].fields["age"] = :int(7)
  directory.records["blue"].add_link("member", "hq")
  directory.add(of_kind("hq", "office"))
  audit = directory.audit()
  expect subjects(audit.problems) == "blue as Team, di as Member"
  expect subjects(audit.cited) == "hq as Member" and audit.strays == ["hq"]
}

test "a refusal that two problems name is cited once" {
  audit = with_departments(cys_grade: 2).audit()
  expect subjects(audit.problems) == "sales as Dept, legal as Dept"
  expect subjects(audit.cited) == "cy as Boss"
}

test "a failure is inherited through a shape that applies to nothing" {
  var directory = with_departments(cys_grade: 6)
  directory.records["di"].fields["age"] = :int(7)
  audit = directory.audit()
  expect subjects(audit.knock_ons)
    == "blue as Team, cy as Member, ed as Member, sales as Dept, legal as Dept"
  expect subjects(audit.problems) == "di as Member" and audit.cited.is_empty()
}

test "an inherited refusal is cited if a problem names it, but the failure behind it isn't" {
  var directory = with_departments(cys_grade: 6)
  directory.records["di"].fields["age"] = :int(7)
  directory.records["sales"].add_link("head", "ed")
  directory.records["sales"].add_link("deputy", "cy")
  directory.shapes[2] = directory.shapes[2].every_link("deputy", to: "Deputy")

  // Cy is refused as a Deputy in the same round as a Boss, and no failure is behind that.
  directory.shapes += [
    Shape("Deputy").every_link("team", to: "Cleared team"),
    Shape("Cleared team").links("member", at_least: 1, to: "Cleared"),
    Shape("Cleared").field("clearance", :anything),
  ]
  audit = directory.audit()
  expect subjects(audit.problems) == "di as Member, sales as Dept"
  expect subjects(audit.cited)
    == "blue as Cleared team, cy as Boss, cy as Deputy, cy as Cleared, "
      + "di as Cleared, ed as Boss, ed as Cleared"
}

test "a spare link to the wrong record leaves a failure a knock-on, which cites nothing" {
  var directory = with_departments(cys_grade: 6)
  directory.records["di"].fields["age"] = :int(7)
  directory.records["sales"].add_link("head", each("ed", "ghost"))
  audit = directory.audit()
  expect audit.problems.size == 1 and audit.knock_ons.size == 5 and audit.cited.is_empty()
}

test "a misspelled kind fails an audit, though the record conforms" {
  var directory = blue_team()
  directory.records["ed"].fields["kind"] = :text("persn")
  audit = directory.audit()
  expect directory.report().conforms("ed", "Member")
  expect not audit.passed() and audit.strays == ["ed"]
}

test "with no selectors, or no shapes, every record is a stray" {
  audit = each(Schema([Shape("S")]), Schema([])).validate([Record("b"), Record("a")]).audit()
  expect not audit.passed() and audit.strays == ["b", "a"]
}

fn staff_schema(take badge: Check, boss: Str) -> Schema {
  Schema([
    Shape("Staff")
      .applies_where("kind", exactly("person"))
      .applies_where("badge", badge)
      .field("age", :int)
      .every_link("boss", to: boss),
    Shape("Named").applies_where("kind", exactly("person")).field("name", :text),
  ])
}

test "a record fails each shape that applies to it once, however many selectors accept it" {
  report = staff_schema(:anything, "Staff").validate([
    of_kind("a", "person").field("badge", :int(1)),
    Record("b").field("badge", :int(2)).field("age", :int(30)).link("boss", "b"),
    Record("c").field("age", :int(30)),
  ])
  expect report.records_of("Staff") == ["b", "c"]
  expect staff_schema(:int_between(9, 1), "Staff") fails :empty_range("Staff", "badge")
  expect staff_schema(:anything, "Boss") fails :unknown_target("Staff", _)

  audit = report.audit()
  expect subjects(audit.problems) == "a as Staff, a as Named" and audit.strays == ["c"]
}

fn is_positive(value: Value) -> Bool {
  :int(number) = value else panic("a box's size is always an integer")
  number > 0
}

test "an audit runs no check for a refusal that matters to nobody" {
  report = Schema([
    Shape("Shirt").applies_where("kind", exactly("shirt")),
    Shape("Box").field("kind", exactly("box")).field("size", :custom("positive", is_positive)),
  ]).validate([of_kind("a", "shirt").field("size", :text("XL"))])
  expect report.audit().passed()
}
