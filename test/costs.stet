// Checks what refusals cost. It goes by CPU time, since other scripts run beside it.

import shapes { Check, Record, Report, Schema, Shape, Value }
import unix
import ./support/confirming { Wrong, confirm }

data Usage { time: Duration, peak_megabytes: Int }

fn usage() -> Usage {
  :ok(user, system, peak) = Process.resource_usage() else fail Wrong { what: "usage can be read" }
  Usage { time: Duration.from_ms((user + system) / 1_000), peak_megabytes: peak / 1_000_000 }
}

fn time_of<E>(work: fn() fails E) -> Duration {
  start = usage().time
  work()
  usage().time - start
}

fn confirm_cheap<E>(name: Str, most_megabytes: Int, work: fn() fails E) {
  time = time_of(work)
  peak = usage().peak_megabytes
  Console.print("{name}: {time}, and a peak of {peak} MB so far")
  confirm(time < 2s and peak < most_megabytes, "{name}: under two seconds and {most_megabytes} MB")
}

fn checking(shape: Str, field: Str, take check: Check) -> Schema {
  Schema([Shape(shape).applies_where(field, :anything).field(field, check)])
}

fn codes(count: Size) -> List<Value> { List.filled_by(count, at => Value.text("C{at}")) }

fn bad_postal_codes() {
  addresses = List.filled_by(2_000, at => Record("a{at}").field("code", :text("X")))
  audit = checking("Address", "code", :one_of(codes(40_000))).validate(addresses).audit()
  start = """
    failed: 2,000 problems, 0 knock-ons, 0 strays
    "a0" is refused as Address:
      code is "X", but must be one of 40,000 choices, starting with "C0", "C1", "C2", "C3", "C4"

    """
  confirm("{audit}".starts_with(start), "each address is a problem")
  for problem in audit.problems {
    has_choices = problem.causes is [:bad_field(broken, _)]
      and broken.rule().check is :one_of(choices)
      and choices.size == 40_000
    confirm(has_choices, "each cause gives all the choices")
  }
}

fn catalog_of(count: Size) -> Report {
  products = List.filled_by(count, at => Record("p{at}").field("name", :text("Product {at}")))
  Schema([Shape("Product").field("name", :not_blank)]).validate(products)
}

fn is_product(value: Value, catalog: Report) -> Bool {
  :text(id) = value else return false
  catalog.conforms(id, "Product") catch _ { false }
}

fn bad_orders() {
  schema = checking("Order", "item", :custom("a product", is_product(_, catalog_of(100_000))))
  report = schema.validate(List.filled_by(100_000, at => {
    Record("o{at}").field("item", :text(if at < 5_000 { "nut" } else { "p{at}" }))
  }))

  var expected = "failed: 5,000 problems, 0 knock-ons, 0 strays"
  for at in 0..5_000 {
    words = "\"o{at}\" is refused as Order:\n  item is \"nut\", but must be a product"
    confirm(report.explain("o{at}", "Order") == words, "each bad order is explained")
    expected.add("\n{words}")
  }

  confirm("{report.audit()}" == expected, "each bad order is a problem")
}

fn untitled_team(member_count: Size) -> Report {
  schema = Schema([
    Shape("Team").field("title", :not_blank).links("member", at_least: 2, to: "Member"),
    Shape("Member").field("age", :int_between(18, 120)).links("team", at_least: 1, to: "Team"),
  ])

  var records: List<Record> = [Record("blue").field("title", :text(""))]
  for at in 0..member_count {
    records[0].add_link("member", "p{at}")
    records.push(Record("p{at}").field("age", :int(30)).link("team", "blue"))
  }

  schema.validate(records)
}

// Going through the team's links for each member would take minutes, so the time is checked along
// the way.
fn ask_of_each_member<E>(is_right: fn(Report, Str) -> Bool fails E) {
  report = untitled_team(80_000)
  start = usage().time
  for at, id in report.records["blue"].linked_ids("member") {
    confirm(is_right(report, id), "{id} is told of the title")
    if at % 100 == 0 {
      confirm(usage().time - start < 2s, "all are told in two seconds")
    }
  }
}

fn is_explained(report: Report, id: Str) -> Bool {
  report.explain(id, "Member") == """
    "{id}" is refused as Member:
      team needs 1 link to Team, but has none; refused: "blue"
    "blue" is refused as Team:
      title is "", but must be text that isn't blank
    """
}

fn is_traced(report: Report, id: Str) -> Bool {
  report.trace(id, "Member") is [member, team] and member.id == id and team.id == "blue"
}

// Each call that works out refusals.
type Question = refusal | refusals_of | trace | explain | audit

// Asks about every record, none of which has the shape.
fn Question.ask(self, report: Report, shape: Str) {
  is_answered = match self {
    :refusal => report.records.all((id, _) => report.refusal(id, shape) is not none)
    :refusals_of => report.records.all((id, _) => not report.refusals_of(id).is_empty())
    :trace => report.records.all((id, _) => not report.trace(id, shape).is_empty())
    :explain => report.records.all((id, _) => report.explain(id, shape).contains("is refused"))
    :audit => "{report.audit()}".starts_with("failed")
  }

  confirm(is_answered, "each record is refused")
}

// Both reports have the same records to ask about, and differ in something that shouldn't matter.
fn confirm_same_cost(name: Str, small: Report, large: Report, shape: Str) {
  for question in Question.all {
    usual = time_of(() => question.ask(small, shape))
    time = time_of(() => question.ask(large, shape))
    confirm(time < usual * 3 + 50ms, "{name}: {question} takes {time}, against {usual}")
  }

  Console.print("{name}: makes no difference")
}

// Each way for a check to hold a lot, and still be quick to run.
type Holding = many_choices | long_choice | list | text | report | check

fn is_first_of(value: Value, values: List<Value>) -> Bool { values.first() == value }
fn is_text(value: Value, text: Text) -> Bool { value is :text(given) and given == text }

fn is_first_choice(value: Value, check: Check) -> Bool {
  check is :one_of(choices) and choices.first() == value
}

// Half of the records lack the field, and the rest have a bad value, unless that's slow to check.
fn report_holding(holding: Holding, count: Size) -> Report {
  check: Check = match holding {
    :many_choices => :one_of(codes(count))
    :long_choice => :one_of(codes(10) + [:text("long text ".repeat(10 * count))])
    :list => :custom("first", is_first_of(_, codes(count)))
    :text => :custom("long", is_text(_, "long text ".repeat(10 * count)))
    :report => :custom("a product", is_product(_, catalog_of(count)))
    :check => :custom("first", is_first_choice(_, :one_of(codes(count))))
  }

  checking("S", "x", check).validate(List.filled_by(2_000, at => {
    record = Record("r{at}")
    if at % 2 == 0 or holding is :many_choices { record } else { record.field("x", :text("X")) }
  }))
}

// Each way for a team to be refused that has nothing to do with its members.
type Fault = missing_title | blank_title | no_coach | unknown_coach | refused_coach

// Ten thousand people belong to the team, and it links to some of them under several labels. Each
// of its rules for those is met by its first two links, if it needs any.
fn report_with_fault(fault: Fault, link_count: Size) -> Report {
  schema = Schema([
    Shape("Team")
      .field("title", :not_blank)
      .links("member", at_least: 2, to: "Member")
      .links("fan", at_least: 0, to: "Coach")
      .links("coach", at_least: 1, to: "Coach"),
    Shape("Member")
      .applies_where("age", :anything)
      .every_link("team", to: "Team")
      .field("age", :int),
    Shape("Coach").field("badge", :int),
  ])

  titled = Record("blue").field("title", :text("Blue Jays"))
  var team = match fault {
    :missing_title => Record("blue").link("coach", "good")
    :blank_title => Record("blue").field("title", :text("")).link("coach", "good")
    :no_coach => titled
    :unknown_coach => titled.link("coach", "gone")
    :refused_coach => titled.link("coach", "bad")
  }

  for at in 0..link_count {
    for label in ["member", "fan", "unmentioned"] { team.add_link(label, "p{at}") }
  }

  people = List.filled_by(10_000, at => Record("p{at}").field("age", :int(30)).link("team", "blue"))
  schema.validate([team, Record("good").field("badge", :int(1)), Record("bad")] + people)
}

fn main() {
  // The peak is the whole process's, so the lowest limit comes first.
  confirm_cheap("bad postal codes", 200, () => bad_postal_codes())
  confirm_cheap("bad orders", 500, () => bad_orders())
  confirm_cheap("explaining a large team", 500, () => ask_of_each_member(is_explained))
  confirm_cheap("tracing a large team", 500, () => ask_of_each_member(is_traced))
  for holding in Holding.all {
    (small, large) = (report_holding(holding, 20), report_holding(holding, 50_000))
    confirm_same_cost("holding {holding}", small, large, "S")
  }

  for fault in Fault.all {
    (small, large) = (report_with_fault(fault, 2), report_with_fault(fault, 10_000))
    confirm_same_cost("links, with {fault}", small, large, "Member")
  }
}
