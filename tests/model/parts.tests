// Splits generated records into parts, and compares their answers with the model's verdicts, and
// with those of a join by hand.

import random
import shapes { Record, Report }
import ./verdicts { conforming_pairs }
import ./worlds { draw_world, each_world }

// Gives each record from one to four parts, and each field and link to one or two of those.
fn split(records: [Record], seed: u32) -> List<Record> {
  var rng = random.new(seed), parts = List<Record>()
  for record in records {
    var own = List.filled(rng.between(1, 4), Record(record.id))
    for _ in 0..rng.between(1, 2) {
      for name, value in record.fields { own[rng.below(own.size)].fields[name] = value }
      for label, ids in record.links {
        for to in ids { own[rng.below(own.size)].add_link(label, to) }
      }
    }

    parts.append(own)
  }

  rng.shuffle(edit parts)
  parts
}

fn join_by_hand(parts: [Record]) -> List<Record> {
  Set.of(parts.map(part => part.id)).map(id => {
    var record = Record(id)
    for part in parts.filter(other => other.id == id) {
      for name, value in part.fields { record = record.field(name, value) }
      for label, ids in part.links {
        for to in ids { record = record.link(label, to) }
      }
    }

    record
  })
}

fn expect_same_answers(one: Report, other: Report) {
  expect one.records.values() == other.records.values() and one.audit() == other.audit()
  for shape, _ in one.schema.shapes {
    expect one.records_of(shape) == other.records_of(shape)
    for id, _ in one.records {
      expect one.trace(id, shape) == other.trace(id, shape)
      expect one.explain(id, shape) == other.explain(id, shape)
    }
  }
}

test "however records are split, they get the model's verdicts" (seed: u32, order: u32) {
  world = each_world(seed)
  whole = world.validate(order)
  report = whole.schema.validate_parts(split(whole.records.values(), order))
  conforming = conforming_pairs(world, order)
  for (node, kind) in world.pairs() {
    expect report.conforms("r{node}", "S{kind}") == conforming.has((node, kind))
  }
}

test "parts get the answers that they would if they were joined by hand" (seed: u32, order: u32) {
  whole = draw_world(seed, :mixed).with_selectors(seed).validate(order)
  parts = split(whole.records.values(), order)
  expect_same_answers(
    whole.schema.validate_parts(parts),
    whole.schema.validate(join_by_hand(parts)),
  )
}

test "where no id is repeated, both ways to validate give the same answers" (seed: u32) {
  whole = draw_world(seed, :mixed).with_selectors(seed).validate(seed)
  expect_same_answers(whole.schema.validate_parts(whole.records.values()), whole)
}
