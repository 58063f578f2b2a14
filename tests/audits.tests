// Audits of a small staff directory. test/large.stet has those of a million records.

import shapes { Audit, Check, Record, Refusal, Report, Schema, Shape, Value }
import ./teams { blue_person, exactly, member_by_kind, of_kind, team_by_kind }

data Directory { shapes: List<Shape>, records: Map<Text, Record> = Map() }

fn Directory.add(edit self, take record: Record) { @records[copy record.id] = record }

fn Directory.report(self) -> Report { Schema(@shapes).validate(@records.values()) }

fn Directory.audit(self) -> Audit { @report().audit() }

fn blue_team() -> Directory {
  team = team_by_kind().every_link("member", to: "Member")
  var directory = Directory { shapes: [team, member_by_kind()] }
  directory.add(of_kind("blue", "team"))
  for id in ["cy", "di", "ed"] {
    directory.records["blue"].add_link("member", id)
    directory.add(blue_person(id, 30))
  }

  directory
}

fn with_departments(cys_grade: Int) -> Directory {
  var directory = blue_team()
  directory.shapes += [
    Shape("Dept").applies_where("kind", exactly("dept")).links("head", at_least: 1, to: "Boss"),
    Shape("Boss").field("grade", :int_between(5, 9)).links("team", at_least: 1, to: "Team"),
  ]
  for id in ["sales", "legal"] { directory.add(of_kind(id, "dept").link("head", "cy")) }
  directory.records["cy"].fields["grade"] = :int(cys_grade)
  directory
}

fn subjects(refusals: [Refusal]) -> Text {
  refusals.map(refusal => "{refusal.id} as {refusal.shape}").join(", ")
}

test "valid records pass an audit, with nothing in its lists" {
  audit = blue_team().audit()
  expect audit.passed() and "{audit}" == "passed: 4 records"
  expect audit == Audit { record_count: 4, problems: [], knock_ons: [], cited: [], strays: [] }
}

test "no records at all pass an audit" {
  audit = Schema(each(blue_team().shapes, [])).validate([]).audit()
  expect audit.passed() and "{audit}" == "passed: 0 records"
}

test "a bad age is the one problem, and all that it brings down are knock-ons" {
  var directory = blue_team()
  directory.records["di"].fields["age"] = :int(7)
  audit = directory.audit()
  expect not audit.passed() and subjects(audit.problems) == "di as Member"
  expect subjects(audit.knock_ons) == "blue as Team, cy as Member, ed as Member"
  expect audit.knock_ons[0].round == 1
  expect audit.knock_ons[0].causes.map(cause => "{cause}")
    == [`member needs every link to be to Member; refused: "di"`]
  expect "{audit}" == """
    failed: 1 problem, 3 knock-ons, 0 strays
    "di" is refused as Member:
      age is 7, but must be an integer from 18 to 120
    """
}

test "README.md's team is explained as it shows, and passes once it's mended" {
  schema = Schema([team_by_kind().every_link("member", to: "Member"), member_by_kind()])
  blue = of_kind("blue", "team").link("member", "cy").link("member", "di")
  report = schema.validate([blue, blue_person("cy", 41), blue_person("di", 7)])
  expect report.explain("cy", "Member") == """
    "cy" is refused as Member:
      team needs 1 link to Team, but has none; refused: "blue"
    "blue" is refused as Team:
      member needs 2 links to Member, but has at most 1; refused: "di"
      member needs every link to be to Member; refused: "di"
    "di" is refused as Member:
      age is 7, but must be an integer from 18 to 120
    """

  mended = schema.validate([blue, blue_person("cy", 41), blue_person("di", 27)])
  expect "{mended.audit()}" == "passed: 3 records"
}

test "a team that lists a member who doesn't exist is a problem" {
  var directory = blue_team()
  directory.add(of_kind("blue", "team").link("member", "cy").link("member", "ghost"))
  audit = directory.audit()
  expect subjects(audit.problems) == "blue as Team" and audit.problems[0].round == 0
  expect "{audit}" == """
    failed: 1 problem, 3 knock-ons, 0 strays
    "blue" is refused as Team:
      member needs 2 links to Member, but has at most 1; no such record: "ghost"
      member needs every link to be to Member; no such record: "ghost"
    """
}

test "a link to the wrong kind of record is a problem, even beside a link to a failure" {
  var directory = blue_team()
  directory.records["di"].fields["age"] = :int(7)
  directory.records["blue"].add_link("member", "hq")
  directory.add(of_kind("hq", "office"))
  audit = directory.audit()
  expect subjects(audit.problems) == "blue as Team, di as Member"
  expect subjects(audit.cited) == "hq as Member" and audit.strays == ["hq"]
  expect "{audit}" == """
    failed: 2 problems, 2 knock-ons, 1 stray
    "blue" is refused as Team:
      member needs every link to be to Member; refused: "di", "hq"
    "di" is refused as Member:
      age is 7, but must be an integer from 18 to 120
    no shape applies to "hq"
    cited:
    "hq" is refused as Member:
      age is missing, but must be an integer from 18 to 120
      team needs 1 link to Team, but has none
    """
}

test "a refusal that two problems name is cited once" {
  audit = with_departments(cys_grade: 2).audit()
  expect subjects(audit.problems) == "sales as Dept, legal as Dept"
  expect subjects(audit.cited) == "cy as Boss"
  expect "{audit}" == """
    failed: 2 problems, 0 knock-ons, 0 strays
    "sales" is refused as Dept:
      head needs 1 link to Boss, but has none; refused: "cy"
    "legal" is refused as Dept:
      head needs 1 link to Boss, but has none; refused: "cy"
    cited:
    "cy" is refused as Boss:
      grade is 2, but must be an integer from 5 to 9
    """
}

test "a failure is inherited through a shape that applies to nothing" {
  var directory = with_departments(cys_grade: 6)
  directory.records["di"].fields["age"] = :int(7)
  audit = directory.audit()
  expect subjects(audit.knock_ons)
    == "blue as Team, cy as Member, ed as Member, sales as Dept, legal as Dept"
  expect subjects(audit.problems) == "di as Member" and audit.cited.is_empty()
  expect "{audit}" == """
    failed: 1 problem, 5 knock-ons, 0 strays
    "di" is refused as Member:
      age is 7, but must be an integer from 18 to 120
    """
}

test "an inherited refusal is cited if a problem names it, but the failure behind it isn't" {
  var directory = with_departments(cys_grade: 6)
  directory.records["di"].fields["age"] = :int(7)
  directory.records["sales"].add_link("head", "ed")
  directory.records["sales"].add_link("deputy", "cy")
  directory.shapes[2] = directory.shapes[2].every_link("deputy", to: "Deputy")

  // Cy is refused as a Deputy in the same round as a Boss, and no failure is behind that.
  directory.shapes += [
    Shape("Deputy").every_link("team", to: "Cleared team"),
    Shape("Cleared team").links("member", at_least: 1, to: "Cleared"),
    Shape("Cleared").field("clearance", :anything),
  ]
  audit = directory.audit()
  expect subjects(audit.problems) == "di as Member, sales as Dept"
  expect subjects(audit.cited)
    == "blue as Cleared team, cy as Boss, cy as Deputy, cy as Cleared, "
      + "di as Cleared, ed as Boss, ed as Cleared"
}

test "a spare link to the wrong record leaves a failure a knock-on, which cites nothing" {
  var directory = with_departments(cys_grade: 6)
  directory.records["di"].fields["age"] = :int(7)
  directory.records["sales"].add_link("head", each("ed", "ghost"))
  audit = directory.audit()
  expect audit.problems.size == 1 and audit.knock_ons.size == 5 and audit.cited.is_empty()
}

test "a misspelled kind fails an audit, though the record conforms" {
  var directory = blue_team()
  directory.records["ed"].fields["kind"] = :text("persn")
  audit = directory.audit()
  expect directory.report().conforms("ed", "Member")
  expect not audit.passed() and audit.strays == ["ed"]
}

test "with no selectors, or no shapes, every record is a stray" {
  audit = each(Schema([Shape("S")]), Schema([])).validate([Record("b"), Record("a")]).audit()
  expect not audit.passed() and audit.strays == ["b", "a"]
}

fn badge_schema(take badge: Check, boss: Str) -> Schema {
  Schema([
    Shape("Staff")
      .applies_where("kind", exactly("person"))
      .applies_where("badge", badge)
      .field("age", :int)
      .every_link("boss", to: boss),
    Shape("Named").applies_where("kind", exactly("person")).field("name", :text),
  ])
}

test "a record fails each shape that applies to it once, however many selectors accept it" {
  report = badge_schema(:anything, "Staff").validate([
    of_kind("a", "person").field("badge", :int(1)),
    Record("b").field("badge", :int(2)).field("age", :int(30)).link("boss", "b"),
    Record("c").field("age", :int(30)),
  ])
  expect report.records_of("Staff") == ["b", "c"]
  expect badge_schema(:int_between(9, 1), "Staff") fails :empty_range("Staff", "badge")
  expect badge_schema(:anything, "Boss") fails :unknown_target("Staff", _)

  audit = report.audit()
  expect subjects(audit.problems) == "a as Staff, a as Named" and audit.strays == ["c"]
  expect "{audit}" == """
    failed: 2 problems, 0 knock-ons, 1 stray
    "a" is refused as Staff:
      age is missing, but must be an integer
    "a" is refused as Named:
      name is missing, but must be text
    no shape applies to "c"
    """
}

fn is_positive(value: Value) -> Bool {
  :int(number) = value else panic("a box's size is always an integer")
  number > 0
}

test "an audit runs no check for a refusal that matters to nobody" {
  report = Schema([
    Shape("Shirt").applies_where("kind", exactly("shirt")),
    Shape("Box").field("kind", exactly("box")).field("size", :custom("positive", is_positive)),
  ]).validate([of_kind("a", "shirt").field("size", :text("XL"))])
  expect report.audit().passed()
}

test "an audit's counts have commas and singulars, and it leaves out no line" {
  (count, passed, failed) = each(
    (1, "passed: 1 record", "failed: 1 problem, 1 knock-on, 1 stray"),
    (1_200, "passed: 1,200 records", "failed: 1,200 problems, 1,200 knock-ons, 1,200 strays"),
  )
  schema =
    Schema([Shape("S").applies_where("kind", :text).field("kind", :text).every_link("to", to: "S")])
  expect "{schema.validate(List.filled_by(count, n => of_kind("r{n}", ""))).audit()}" == passed

  var records = List<Record>(), problems = "", strays = "", cited = ""
  for n in 0..count {
    records.push(of_kind("k{n}", "").link("to", "p{n}"))
    records.push(of_kind("p{n}", "").link("to", "s{n}"))
    records.push(Record("s{n}"))
    problems.add("\n\"p{n}\" is refused as S:\n  to needs every link to be to S; refused: \"s{n}\"")
    strays.add("\nno shape applies to \"s{n}\"")
    cited.add("\n\"s{n}\" is refused as S:\n  kind is missing, but must be text")
  }

  expect "{schema.validate(records).audit()}" == "{failed}{problems}{strays}\ncited:{cited}"
}

test "a stray's id can't add a line to an audit" {
  audit = Schema([]).validate([Record("a\"\u{2028}\npassed: 1 record")]).audit()
  expect "{audit}".lines() == [
    "failed: 0 problems, 0 knock-ons, 1 stray",
    `no shape applies to "a\"\u2028\npassed: 1 record"`,
  ]
}

fn audit_with_lead_aged(age: Int) -> Audit {
  Schema([
    Shape("Person").applies_where("age", :anything).field("age", :int_between(18, 120)),
    Shape("Team")
      .applies_where("title", :anything)
      .every_link("lead", to: "Person")
      .every_link("room", to: "Room"),
    Shape("Room").links("site", at_least: 1, to: "Site"),
    Shape("Site").applies_where("city", :anything).field("city", :text),
  ])
    .validate([
      Record("blue").field("title", :text("Blue")).link("lead", "di").link("room", "hq"),
      Record("di").field("age", :int(age)),
      Record("hq").field("city", :text("Oslo")).link("site", "di"),
    ])
    .audit()
}

test "mending one problem brings another to light" {
  expect "{audit_with_lead_aged(7)}" == """
    failed: 1 problem, 1 knock-on, 0 strays
    "di" is refused as Person:
      age is 7, but must be an integer from 18 to 120
    """
  expect "{audit_with_lead_aged(30)}" == """
    failed: 1 problem, 0 knock-ons, 0 strays
    "blue" is refused as Team:
      room needs every link to be to Room; refused: "hq"
    cited:
    "di" is refused as Site:
      city is missing, but must be text
    "hq" is refused as Room:
      site needs 1 link to Site, but has none; refused: "di"
    """
}

test "a link that remained isn't cited, though it's refused later" {
  report = Schema([
    Shape("Team").applies_where("title", :anything).links("member", at_least: 2, to: "Member"),
    Shape("Member").field("age", :int_between(18, 120)).links("team", at_least: 1, to: "Team"),
  ])
    .validate([
      Record("blue").field("title", :text("Blue")).link("member", "cy").link("member", "di"),
      Record("cy").field("age", :int(41)).link("team", "blue"),
      Record("di").field("age", :int(7)).link("team", "blue"),
    ])
  expect not report.conforms("cy", "Member")
  expect "{report.audit()}" == """
    failed: 1 problem, 0 knock-ons, 2 strays
    "blue" is refused as Team:
      member needs 2 links to Member, but has at most 1; refused: "di"
    no shape applies to "cy"
    no shape applies to "di"
    cited:
    "di" is refused as Member:
      age is 7, but must be an integer from 18 to 120
    """
}
