// Runs the layouts that would be slowest for a package that copies, rescans or recurses, checks
// their answers, and prints their times.

import shapes { Audit, Record, Report, Schema, Shape }
import ./support/confirming { confirm }

const size = 1_000_000

fn timed_validate(name: Str, schema: Schema, take records: List<Record>) -> Report {
  start = Clock.monotonic()
  report = schema.validate(records)
  Console.print("{name}: validated {report.records.size} records in {Clock.monotonic() - start}")
  report
}

fn node_shape() -> Shape {
  Shape("Node").field("n", :int).links("next", at_least: 1, to: "Node")
}

fn ring() -> List<Record> {
  List.filled_by(
    size,
    at => Record("r{at}").field("n", :int(at)).link("next", "r{(at + 1) % size}"),
  )
}

fn sound_ring() {
  report = timed_validate("sound ring", Schema([node_shape()]), ring())
  confirm(report.records_of("Node").size == size, "a sound ring conforms")
}

// Each round withdraws one record, and a hub that links to them all loses one link a round.
fn broken_ring_with_hub() {
  var records = ring(), hub = Record("hub").field("n", :int(0))
  records[size - 1].fields["n"] = :text("bad")
  for at in 0..size { hub = hub.link("next", "r{at}") }
  records.push(hub)
  report = timed_validate("broken ring with a hub", Schema([node_shape()]), records)
  confirm(report.records_of("Node").is_empty(), "a broken ring is refused")
  confirm(report.refusal("hub", "Node")?.round == size, "the hub is the last to go")

  start = Clock.monotonic()
  lines = report.explain("hub", "Node").count("\n") + 1
  Console.print("  explained in {lines} lines in {Clock.monotonic() - start}")
  confirm(lines == 2 * (size + 1), "each refusal is explained once")
}

// Each record is of one kind in twenty, and has five links to records of the next kind.
fn twenty_kinds() {
  schema = Schema(List.filled_by(20, kind => {
    Shape("S{kind}")
      .field("kind", :one_of([:int(kind)]))
      .links("to", at_least: 2, to: "S{(kind + 1) % 20}")
  }))

  rows = size.ceil_div(20)
  records = List.filled_by(rows * 20, at => {
    var record = Record("r{at}").field("kind", :int(at % 20))
    for step in 0..5 {
      record = record.link("to", "r{(at * 7919 + step) % rows * 20 + (at + 1) % 20}")
    }

    record
  })

  report = timed_validate("twenty kinds", schema, records)
  confirm(report.records_of("S7").size == rows, "each record has the shape of its kind")
}

// Loads a million links into a record that's kept in a map. Copying the record for each would take
// hours, so the time is checked along the way.
fn load_hub(name: Str, take hub: Record) {
  var records = Map<Text, Record>()
  records["hub"] = hub
  start = Clock.monotonic()
  for at in 0..size {
    records["hub"].add_link("member", "p{at}")
    if at % 100 == 99 {
      confirm(Clock.monotonic() - start < 10s, "links load in ten seconds")
    }
  }

  Console.print("{name}: added {size} links in {Clock.monotonic() - start}")
  expected = List.filled_by(size, at => "p{at}")
  confirm(records["hub"].linked_ids("member") == expected, "the links keep their order")
}

fn crowded_hub() -> Record {
  var hub = Record("hub")
  for at in 0..100_000 { hub = hub.field("f{at}", :int(at)).link("l{at}", "p{at}") }
  hub
}

fn timed_audit(name: Str, schema: Schema, take records: List<Record>) -> (Audit, Text) {
  start = Clock.monotonic()
  audit = timed_validate(name, schema, records).audit()
  words = "{audit}"
  elapsed = Clock.monotonic() - start
  Console.print("  validated, audited and put into words in {elapsed}")
  confirm(elapsed < 10s, "an audit takes under ten seconds")
  (audit, words)
}

fn audit_broken_ring(selected_field: Str) -> (Audit, Text) {
  shape = Shape("Node")
    .applies_where(selected_field, :anything)
    .field("ok", :one_of([:bool(true)]))
    .every_link("next", to: "Node")
  var records = List.filled_by(size, at => {
    Record("n{at}").field("ok", :bool(at < size - 1)).link("next", "n{(at + 1) % size}")
  })

  records[0].fields["start"] = :bool(true)
  timed_audit("broken ring selected by {selected_field}", Schema([shape]), records)
}

const last_refusal = "\"n999999\" is refused as Node:\n  ok is false, but must be true"

fn chain_of_knock_ons() {
  (_, words) = audit_broken_ring("ok")
  confirm(
    words == "failed: 1 problem, 999,999 knock-ons, 0 strays\n{last_refusal}",
    "knock-ons are only counted",
  )
}

fn chain_of_cited() {
  (audit, words) = audit_broken_ring("start")
  confirm(
    words.starts_with("failed: 1 problem, 0 knock-ons, 999,999 strays\n"),
    "the rest are strays",
  )
  confirm(audit.problems[0].id == "n0", "the start is the problem")
  others = List.filled_by(size - 1, at => "n{at + 1}")
  confirm(audit.cited.map(refusal => refusal.id) == others, "the rest are cited, in order")
  confirm(words.count("\n") == 3 * size and words.ends_with(last_refusal), "no line is left out")
}

// Half of the records are problems that cite one hub, whose refusal names the other half.
fn many_cite_one() {
  schema = Schema([
    Shape("Dept").applies_where("dept", :anything).links("head", at_least: 1, to: "Boss"),
    Shape("Boss").every_link("aide", to: "Aide"),
    Shape("Aide").field("grade", :int),
  ])

  var records = List<Record>(), hub = Record("hub")
  for at in 0..size / 2 {
    records.push(Record("d{at}").field("dept", :bool(true)).link("head", "hub"))
    records.push(Record("a{at}"))
    hub.add_link("aide", "a{at}")
  }

  records.push(hub)
  (audit, _) = timed_audit("many cite one", schema, records)
  confirm(audit.problems.size == size / 2, "each department is a problem")
  confirm(audit.cited.size == size / 2 + 1, "the hub and each aide are cited once")
}

fn timed_parts(name: Str, schema: Schema, make_parts: fn() -> List<Record>) -> Report {
  start = Clock.monotonic()
  report = schema.validate_parts(make_parts())
  confirm(report.audit().passed(), "the whole records are valid")
  elapsed = Clock.monotonic() - start
  Console.print("{name}: made, joined, validated and audited in {elapsed}")
  confirm(elapsed < 10s, "parts take under ten seconds")
  report
}

// The team has a part for each of its members.
fn roster() {
  schema = Schema([
    Shape("Team")
      .applies_where("kind", :one_of([:text("team")]))
      .links("member", at_least: 2, to: "Member"),
    Shape("Member")
      .applies_where("kind", :one_of([:text("person")]))
      .field("age", :int_between(18, 120))
      .links("team", at_least: 1, to: "Team"),
  ])

  ids = List.filled_by(size / 2, at => "p{at}")
  report = timed_parts("roster", schema, () => {
    var parts: List<Record> = [Record("blue").field("kind", :text("team"))]
    for id in ids {
      person = Record(id).field("kind", :text("person")).field("age", :int(30))
      parts.push(person.link("team", "blue"))
      parts.push(Record("blue").link("member", id))
    }

    parts
  })

  confirm("{report.audit()}" == "passed: 500,001 records", "each record is counted once")
  confirm(report.records["blue"].linked_ids("member") == ids, "the members keep their order")
}

// Each part repeats a field and a link, and adds a field and a label of its own.
fn one_record_in_many_parts() {
  schema = Schema([node_shape().applies_where("n", :anything)])
  report = timed_parts("one record in many parts", schema, () => List.filled_by(size, at => {
    Record("hub")
      .field("n", :int(0))
      .link("next", "hub")
      .field("f{at}", :int(at))
      .link("l{at}", "hub")
  }))

  hub = report.records["hub"]
  confirm(hub.fields.size == size + 1 and hub.links.size == size + 1, "no field or label is lost")
}

fn main() {
  load_hub("empty hub", Record("hub"))
  load_hub("hub with many fields and labels", crowded_hub())
  sound_ring()
  broken_ring_with_hub()
  twenty_kinds()
  chain_of_knock_ons()
  chain_of_cited()
  many_cite_one()
  roster()
  one_record_in_many_parts()
}
