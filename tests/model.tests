// Compares the package with a plain reading of SPEC.md, on generated records and shapes. The model
// has its own types, and calls nothing of the package's.

import random
import shapes { Audit, Record, Refusal, Report, Schema, Shape }

data Link { label: Int, to: Int }
data Node { score: Int?, links: List<Link>, tag: Int? = none }
data Demand { label: Int, at_least: Size?, kind: Int }  // With no minimum, it's for every link.
data Kind { least_score: Int?, demands: List<Demand>, selected_tags: List<Int> = [] }
data World { nodes: List<Node>, kinds: List<Kind> }

// Where they're mixed, about a third of the demands are for every link.
type LinkRules = only_minimums | mixed

// Links may repeat, lead back to their own node or dangle. Scores are mostly good, so that cycles
// survive and failures have far to travel.
fn draw_world(seed: u32, rules: LinkRules) -> World {
  var rng = random.new(seed)
  node_count = rng.between(1, 12)
  kind_count = rng.between(1, 3)
  nodes = List.filled_by(node_count, _ => Node {
    score: if rng.chance(0.05) { none } else { rng.below(10) },
    links: List.filled_by(rng.between(2, 8), _ => Link {
      label: rng.below(2),
      to: rng.below(node_count + 1),
    }),
  })

  kinds = List.filled_by(kind_count, _ => Kind {
    least_score: if rng.chance(0.3) { none } else { rng.below(3) },
    demands: List.filled_by(rng.between(1, 2), _ => Demand {
      label: rng.below(2),
      at_least: if rules is :mixed and rng.chance(0.3) {
        none
      } else {
        [0, 1, 1, 1, 2, 2][rng.below(6)]
      },
      kind: rng.below(kind_count),
    }),
  })

  World { nodes, kinds }
}

// Runs the test with a world of each sort.
fn each_world(seed: u32) -> World { draw_world(seed, each(LinkRules.all)) }

// Gives most nodes a tag, and has each kind select from none to three of the tags.
fn World.with_selectors(take self, seed: u32) -> World {
  var rng = random.new(seed +% 1)
  tag_count = rng.between(1, 3)
  for edit node in @nodes {
    node.tag = if rng.chance(0.05) { none } else { rng.below(tag_count) }
  }

  for edit kind in @kinds {
    kind.selected_tags = List.filled_by(rng.below(4), _ => rng.below(tag_count))
  }

  self
}

fn Kind.accepts_score(self, node: Node) -> Bool {
  least = @least_score else return true
  node.score is some(score) and score >= least
}

fn World.pairs(self) -> List<(Int, Int)> {
  List.filled_by(@nodes.size * @kinds.size, at => (at / @kinds.size, at % @kinds.size))
}

fn World.holds(self, pair: (Int, Int), assumed: [(Int, Int)]) -> Bool {
  node = @nodes[pair.0]
  kind = @kinds[pair.1]
  kind.accepts_score(node) and kind.demands.all(demand => {
    at_least = demand.at_least else return node.links.all(
      link => link.label != demand.label or assumed.has((link.to, demand.kind))
    )

    found = assumed.count(
      ((to, has)) => has == demand.kind and node.links.has(Link { label: demand.label, to })
    )
    found >= at_least
  })
}

// Withdraws one failing assumption at a time, in an order that the seed chooses.
fn World.conforming(self, seed: u32) -> List<(Int, Int)> {
  var rng = random.new(seed), assumed = @pairs()
  rng.shuffle(edit assumed)
  while assumed.find_where(pair => not @holds(pair, assumed)) is some(at) { _ = assumed.remove(at) }
  assumed
}

// Gives the world to the package, with its records, links, shapes and rules all shuffled.
fn World.validate(self, seed: u32) -> Report {
  var rng = random.new(seed), records = List<Record>(), all_shapes = List<Shape>()
  for at, node in @nodes {
    var record = Record("r{at}"), links = copy node.links
    if node.score is some(score) { record = record.field("score", :int(score)) }
    if node.tag is some(tag) { record = record.field("tag", :int(tag)) }
    rng.shuffle(edit links)
    for link in links { record = record.link("l{link.label}", "r{link.to}") }
    records.push(record)
  }

  for at, kind in @kinds {
    var shape = Shape("S{at}")
    if kind.least_score is some(least) { shape = shape.field("score", :int_between(least, 9)) }
    for tag in kind.selected_tags { shape = shape.applies_where("tag", :one_of([:int(tag)])) }
    for demand in kind.demands {
      (label, to) = ("l{demand.label}", "S{demand.kind}")
      shape = if demand.at_least is some(at_least) {
        shape.links(label, at_least, to)
      } else {
        shape.every_link(label, to)
      }
    }

    rng.shuffle(edit shape.link_rules)
    all_shapes.push(shape)
  }

  rng.shuffle(edit records)
  rng.shuffle(edit all_shapes)
  Schema(all_shapes).validate(records)
}

test "the verdicts are the model's, in whatever order either one works" (seed: u32, order: u32) {
  world = each_world(seed)
  report = world.validate(order)
  conforming = world.conforming(order)
  for (node, kind) in world.pairs() {
    expected = conforming.has((node, kind))
    expect report.conforms("r{node}", "S{kind}") == expected
    expect report.shapes_of("r{node}").has("S{kind}") == expected
    expect report.records_of("S{kind}").has("r{node}") == expected
    expect report.refusals_of("r{node}").any(refusal => refusal.shape == "S{kind}") != expected
  }
}

// The claims would let a refusal wait for a later round, and so give a longer story than it needs.
test "each refusal comes in the first round that could make it" (seed: u32) {
  world = each_world(seed)
  report = world.validate(seed)
  var assumed = world.pairs()
  for round in 0..world.pairs().size {
    kept = assumed.filter(pair => world.holds(pair, assumed))
    for (node, kind) in assumed {
      expect (report.refusal("r{node}", "S{kind}")?.round == round) != kept.has((node, kind))
    }

    if kept == assumed { break }
    assumed = kept
  }
}

// The order of a refusal's causes and ids follows the input's, so this sorts it away.
fn sorted_words(report: Report, id: Str, shape: Str) -> List<Text> {
  report.explain(id, shape)
    .replace(",", "")
    .words()
    .map(word => Text(word.trim_suffix(";")))
    .sorted()
}

test "order doesn't change what an explanation says" (seed: u32, order: u32) {
  world = each_world(seed)
  one = world.validate(seed)
  other = world.validate(order)
  for (node, kind) in world.pairs() {
    expect sorted_words(one, "r{node}", "S{kind}") == sorted_words(other, "r{node}", "S{kind}")
  }
}

test "selectors never change a verdict or an explanation" (seed: u32) {
  world = draw_world(seed, :mixed)
  plain = world.validate(seed)
  selective = world.with_selectors(seed).validate(seed)
  for (node, kind) in world.pairs() {
    (id, shape) = ("r{node}", "S{kind}")
    expect plain.conforms(id, shape) == selective.conforms(id, shape)
    expect plain.refusal(id, shape) == selective.refusal(id, shape)
    expect plain.explain(id, shape) == selective.explain(id, shape)
  }
}

fn number_in(name: Str) -> Int {
  name[1..].to_int() else panic("each name ends in its number")
}

// Reads each trace from its end, as a doubter would: a step may use only the world's own data, and
// the steps that have been accepted already.
test "a trace proves its refusal, with no step that rests on itself" (seed: u32) {
  world = each_world(seed)
  report = world.validate(seed)
  for start in world.pairs() {
    var assumed = world.pairs()
    trace = report.trace("r{start.0}", "S{start.1}")
    for refusal in reverse trace {
      pair = (number_in(refusal.id), number_in(refusal.shape))
      expect assumed.has(pair) and not world.holds(pair, assumed) and not refusal.causes.is_empty()
      for cause in refusal.causes { expect world.is_true(cause, pair, assumed) }
      assumed.retain(other => other != pair)
    }

    expect assumed.has(start) == report.conforms("r{start.0}", "S{start.1}")
  }
}

fn World.is_true(self, cause: shapes.Cause, pair: (Int, Int), assumed: [(Int, Int)]) -> Bool {
  node = @nodes[pair.0]
  kind = @kinds[pair.1]
  match cause {
    :missing_field(_) => node.score is none and not kind.accepts_score(node)
    :bad_field(_, value) =>
      value is :int(score) and node.score == score and not kind.accepts_score(node)
    :shortage(shortage) => {
      rule = shortage.rule
      demand = Demand {
        label: number_in(rule.label),
        at_least: if rule.is_for_every_link { none } else { rule.at_least },
        kind: number_in(rule.shape),
      }

      linked = Set.of(node.links.filter(link => link.label == demand.label).map(link => link.to))
      listed = (shortage.remaining + shortage.refused + shortage.dangling).map(id => number_in(id))
      kind.demands.has(demand)
        and listed.sorted() == linked.keys().sorted()
        and shortage.remaining.size < (demand.at_least else listed.size)
        and shortage.refused.all(id => not assumed.has((number_in(id), demand.kind)))
        and shortage.dangling.all(id => number_in(id) >= @nodes.size)
    }
  }
}

test "the generated worlds have both lasting cycles and long failures" {
  rules = each(LinkRules.all)
  var mixed = 0, deep = 0
  for seed in 0..200 {
    world = draw_world(u32(seed), rules)
    report = world.validate(0)
    rounds = world.pairs().filter_map(((node, kind)) => report.refusal("r{node}", "S{kind}")?.round)
    if 0 < rounds.size < world.pairs().size { mixed += 1 }
    if rounds.any(round => round >= 3) { deep += 1 }
  }

  expect mixed >= 50 and deep >= 30
}

// Gives each record from one to four parts, and each field and link to one or two of those.
fn split(records: [Record], seed: u32) -> List<Record> {
  var rng = random.new(seed), parts = List<Record>()
  for record in records {
    var own = List.filled(rng.between(1, 4), Record(record.id))
    for _ in 0..rng.between(1, 2) {
      for name, value in record.fields { own[rng.below(own.size)].fields[name] = value }
      for label, ids in record.links {
        for to in ids { own[rng.below(own.size)].add_link(label, to) }
      }
    }

    parts.append(own)
  }

  rng.shuffle(edit parts)
  parts
}

fn join_by_hand(parts: [Record]) -> List<Record> {
  Set.of(parts.map(part => part.id)).map(id => {
    var record = Record(id)
    for part in parts.filter(other => other.id == id) {
      for name, value in part.fields { record = record.field(name, value) }
      for label, ids in part.links {
        for to in ids { record = record.link(label, to) }
      }
    }

    record
  })
}

fn expect_same_answers(one: Report, other: Report) {
  expect one.records.values() == other.records.values() and one.audit() == other.audit()
  for shape, _ in one.schema.shapes {
    expect one.records_of(shape) == other.records_of(shape)
    for id, _ in one.records {
      expect one.trace(id, shape) == other.trace(id, shape)
      expect one.explain(id, shape) == other.explain(id, shape)
    }
  }
}

test "however records are split, they get the model's verdicts" (seed: u32, order: u32) {
  world = each_world(seed)
  whole = world.validate(order)
  report = whole.schema.validate_parts(split(whole.records.values(), order))
  conforming = world.conforming(order)
  for (node, kind) in world.pairs() {
    expect report.conforms("r{node}", "S{kind}") == conforming.has((node, kind))
  }
}

test "parts get the answers that they would if they were joined by hand" (seed: u32, order: u32) {
  whole = draw_world(seed, :mixed).with_selectors(seed).validate(order)
  parts = split(whole.records.values(), order)
  expect_same_answers(
    whole.schema.validate_parts(parts),
    whole.schema.validate(join_by_hand(parts)),
  )
}

test "where no id is repeated, both ways to validate give the same answers" (seed: u32) {
  whole = draw_world(seed, :mixed).with_selectors(seed).validate(seed)
  expect_same_answers(whole.schema.validate_parts(whole.records.values()), whole)
}

// The rest of this file audits a world by the definitions in README.md, from the refusals that the
// tests above have checked.

fn World.applies(self, id: Str, shape: Str) -> Bool {
  @nodes[number_in(id)].tag is some(tag) and @kinds[number_in(shape)].selected_tags.has(tag)
}

fn names(refusal: Refusal, other: Refusal) -> Bool {
  refusal.causes.any(cause => {
    cause is :shortage(shortage)
      and shortage.rule.shape == other.shape
      and shortage.refused.has(other.id)
  })
}

fn World.is_inherited(self, report: Report, refusal: Refusal) -> Bool {
  refusal.causes.all(cause => {
    :shortage(shortage) = cause else return false
    shape = shortage.rule.shape
    restored = shortage.refused.filter(id => {
      @applies(id, shape) or (report.refusal(id, shape) is some(own) and @is_inherited(report, own))
    })

    if shortage.rule.is_for_every_link {
      restored == shortage.refused and shortage.dangling.is_empty()
    } else {
      shortage.remaining.size + restored.size >= shortage.rule.at_least
    }
  })
}

fn World.plain_audit(self, report: Report) -> Audit {
  ids = report.records.keys()
  refusals = ids.flat_map(id => report.refusals_of(id))
  failures = refusals.filter(refusal => @applies(refusal.id, refusal.shape))
  problems = failures.filter(failure => not @is_inherited(report, failure))
  var cited = List<Refusal>()
  loop {
    citing = problems + cited
    named =
      refusals.filter(other => not failures.has(other) and citing.any(one => names(one, other)))
    if named == cited { break }
    cited = named
  }

  Audit {
    record_count: @nodes.size,
    problems,
    knock_ons: failures.filter(failure => @is_inherited(report, failure)),
    cited,
    strays: ids.filter(id => not report.schema.shapes.any((shape, _) => @applies(id, shape))),
  }
}

test "an audit is the model's, and passes just when the world is valid" (seed: u32, order: u32) {
  world = each_world(seed).with_selectors(seed)
  report = world.validate(order)
  audit = report.audit()
  expect audit == world.plain_audit(report)

  conforming = world.conforming(order)
  applying = world.pairs().filter(((node, kind)) => world.applies("r{node}", "S{kind}"))
  covered = Set.of(applying.map(pair => pair.0))
  expect audit.passed()
    == (covered.size == world.nodes.size and applying.all(pair => conforming.has(pair)))
}

test "each knock-on's trace reaches a problem" (seed: u32) {
  report = each_world(seed).with_selectors(seed).validate(seed)
  audit = report.audit()
  for knock_on in audit.knock_ons {
    expect report.trace(knock_on.id, knock_on.shape).any(refusal => audit.problems.has(refusal))
  }
}

test "the generated audits include the rare cases, and are the model's there too" {
  var passed = 0, late_problems = 0, cited_chains = 0, cited_and_inherited = 0
  for seed in 0..600 {
    world = draw_world(u32(seed), :mixed).with_selectors(u32(seed))
    report = world.validate(0)
    audit = report.audit()
    expect audit == world.plain_audit(report)
    if audit.passed() { passed += 1 }
    if audit.problems.any(problem => problem.round >= 2) { late_problems += 1 }
    if audit.cited.any(cited => not audit.problems.any(problem => names(problem, cited))) {
      cited_chains += 1
    }

    if audit.cited.any(cited => world.is_inherited(report, cited)) { cited_and_inherited += 1 }
  }

  expect passed >= 10 and late_problems >= 10 and cited_chains >= 10 and cited_and_inherited >= 3
}
