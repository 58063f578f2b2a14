// Compares verdicts, refusals and traces with a plain reading of SPEC.md, on generated worlds. The
// model works its verdicts out from the world alone, and calls nothing of the package's.

import random
import shapes { Cause, Report }
import ./worlds { Demand, Kind, Link, Node, World, draw_world, each_world, number_in }

fn Kind.accepts_score(self, node: Node) -> Bool {
  least = @least_score else return true
  node.score is some(score) and score >= least
}

fn World.holds(self, pair: (Int, Int), assumed: [(Int, Int)]) -> Bool {
  node = @nodes[pair.0]
  kind = @kinds[pair.1]
  kind.accepts_score(node) and kind.demands.all(demand => {
    at_least = demand.at_least else return node.links.all(
      link => link.label != demand.label or assumed.has((link.to, demand.kind))
    )

    found = assumed.count(
      ((to, has)) => has == demand.kind and node.links.has(Link { label: demand.label, to })
    )
    found >= at_least
  })
}

// Withdraws one failing assumption at a time, in an order that the seed chooses.
pub fn conforming_pairs(world: World, seed: u32) -> List<(Int, Int)> {
  var rng = random.new(seed), assumed = world.pairs()
  rng.shuffle(edit assumed)
  while assumed.find_where(pair => not world.holds(pair, assumed)) is some(at) {
    _ = assumed.remove(at)
  }

  assumed
}

test "the verdicts are the model's, in whatever order either one works" (seed: u32, order: u32) {
  world = each_world(seed)
  report = world.validate(order)
  conforming = conforming_pairs(world, order)
  for (node, kind) in world.pairs() {
    expected = conforming.has((node, kind))
    expect report.conforms("r{node}", "S{kind}") == expected
    expect report.shapes_of("r{node}").has("S{kind}") == expected
    expect report.records_of("S{kind}").has("r{node}") == expected
    expect report.refusals_of("r{node}").any(refusal => refusal.shape == "S{kind}") != expected
  }
}

// The claims would let a refusal wait for a later round, and so give a longer story than it needs.
test "each refusal comes in the first round that could make it" (seed: u32) {
  world = each_world(seed)
  report = world.validate(seed)
  var assumed = world.pairs()
  for round in 0..world.pairs().size {
    kept = assumed.filter(pair => world.holds(pair, assumed))
    for (node, kind) in assumed {
      expect (report.refusal("r{node}", "S{kind}")?.round == round) != kept.has((node, kind))
    }

    if kept == assumed { break }
    assumed = kept
  }
}

// The order of a refusal's causes and ids follows the input's, so this sorts it away.
fn sorted_words(report: Report, id: Str, shape: Str) -> List<Text> {
  report.explain(id, shape)
    .replace(",", "")
    .words()
    .map(word => Text(word.trim_suffix(";")))
    .sorted()
}

test "order doesn't change what an explanation says" (seed: u32, order: u32) {
  world = each_world(seed)
  one = world.validate(seed)
  other = world.validate(order)
  for (node, kind) in world.pairs() {
    expect sorted_words(one, "r{node}", "S{kind}") == sorted_words(other, "r{node}", "S{kind}")
  }
}

test "selectors never change a verdict or an explanation" (seed: u32) {
  world = draw_world(seed, :mixed)
  plain = world.validate(seed)
  selective = world.with_selectors(seed).validate(seed)
  for (node, kind) in world.pairs() {
    (id, shape) = ("r{node}", "S{kind}")
    expect plain.conforms(id, shape) == selective.conforms(id, shape)
    expect plain.refusal(id, shape) == selective.refusal(id, shape)
    expect plain.explain(id, shape) == selective.explain(id, shape)
  }
}

// Reads each trace from its end, as a doubter would: a step may use only the world's own data, and
// the steps that have been accepted already.
test "a trace proves its refusal, with no step that rests on itself" (seed: u32) {
  world = each_world(seed)
  report = world.validate(seed)
  for start in world.pairs() {
    var assumed = world.pairs()
    trace = report.trace("r{start.0}", "S{start.1}")
    for refusal in reverse trace {
      pair = (number_in(refusal.id), number_in(refusal.shape))
      expect assumed.has(pair) and not world.holds(pair, assumed) and not refusal.causes.is_empty()
      for cause in refusal.causes { expect world.is_true(cause, pair, assumed) }
      assumed.retain(other => other != pair)
    }

    expect assumed.has(start) == report.conforms("r{start.0}", "S{start.1}")
  }
}

fn World.is_true(self, cause: Cause, pair: (Int, Int), assumed: [(Int, Int)]) -> Bool {
  node = @nodes[pair.0]
  kind = @kinds[pair.1]
  match cause {
    :missing_field(_) => node.score is none and not kind.accepts_score(node)
    :bad_field(_, value) =>
      value is :int(score) and node.score == score and not kind.accepts_score(node)
    :shortage(shortage) => {
      rule = shortage.rule
      demand = Demand {
        label: number_in(rule.label),
        at_least: if rule.is_for_every_link { none } else { rule.at_least },
        kind: number_in(rule.shape),
      }

      linked = Set.of(node.links.filter(link => link.label == demand.label).map(link => link.to))
      listed = (shortage.remaining + shortage.refused + shortage.dangling).map(id => number_in(id))
      kind.demands.has(demand)
        and listed.sorted() == linked.keys().sorted()
        and shortage.remaining.size < (demand.at_least else listed.size)
        and shortage.refused.all(id => not assumed.has((number_in(id), demand.kind)))
        and shortage.dangling.all(id => number_in(id) >= @nodes.size)
    }
  }
}
