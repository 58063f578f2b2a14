// Audits generated worlds by the definitions in README.md. Unlike the model of verdicts, this one
// asks the package something: it starts from a report's refusals, which that model checks.

import shapes { Audit, Refusal, Report }
import ./verdicts { conforming_pairs }
import ./worlds { World, draw_world, each_world, number_in }

fn World.applies(self, id: Str, shape: Str) -> Bool {
  @nodes[number_in(id)].tag is some(tag) and @kinds[number_in(shape)].selected_tags.has(tag)
}

fn names(refusal: Refusal, other: Refusal) -> Bool {
  refusal.causes.any(cause => {
    cause is :shortage(shortage)
      and shortage.rule.shape == other.shape
      and shortage.refused.has(other.id)
  })
}

fn World.is_inherited(self, report: Report, refusal: Refusal) -> Bool {
  refusal.causes.all(cause => {
    :shortage(shortage) = cause else return false
    shape = shortage.rule.shape
    restored = shortage.refused.filter(id => {
      @applies(id, shape) or (report.refusal(id, shape) is some(own) and @is_inherited(report, own))
    })

    if shortage.rule.is_for_every_link {
      restored == shortage.refused and shortage.dangling.is_empty()
    } else {
      shortage.remaining.size + restored.size >= shortage.rule.at_least
    }
  })
}

fn World.plain_audit(self, report: Report) -> Audit {
  ids = report.records.keys()
  refusals = ids.flat_map(id => report.refusals_of(id))
  failures = refusals.filter(refusal => @applies(refusal.id, refusal.shape))
  problems = failures.filter(failure => not @is_inherited(report, failure))
  var cited = List<Refusal>()
  loop {
    citing = problems + cited
    named =
      refusals.filter(other => not failures.has(other) and citing.any(one => names(one, other)))
    if named == cited { break }
    cited = named
  }

  Audit {
    record_count: @nodes.size,
    problems,
    knock_ons: failures.filter(failure => @is_inherited(report, failure)),
    cited,
    strays: ids.filter(id => not report.schema.shapes.any((shape, _) => @applies(id, shape))),
  }
}

test "an audit is the model's, and passes just when the world is valid" (seed: u32, order: u32) {
  world = each_world(seed).with_selectors(seed)
  report = world.validate(order)
  audit = report.audit()
  expect audit == world.plain_audit(report)

  conforming = conforming_pairs(world, order)
  applying = world.pairs().filter(((node, kind)) => world.applies("r{node}", "S{kind}"))
  covered = Set.of(applying.map(pair => pair.0))
  expect audit.passed()
    == (covered.size == world.nodes.size and applying.all(pair => conforming.has(pair)))
}

test "each knock-on's trace reaches a problem" (seed: u32) {
  report = each_world(seed).with_selectors(seed).validate(seed)
  audit = report.audit()
  for knock_on in audit.knock_ons {
    expect report.trace(knock_on.id, knock_on.shape).any(refusal => audit.problems.has(refusal))
  }
}

test "the generated audits include the rare cases, and are the model's there too" {
  var passed = 0, late_problems = 0, cited_chains = 0, cited_and_inherited = 0
  for seed in 0..600 {
    world = draw_world(u32(seed), :mixed).with_selectors(u32(seed))
    report = world.validate(0)
    audit = report.audit()
    expect audit == world.plain_audit(report)
    if audit.passed() { passed += 1 }
    if audit.problems.any(problem => problem.round >= 2) { late_problems += 1 }
    if audit.cited.any(cited => not audit.problems.any(problem => names(problem, cited))) {
      cited_chains += 1
    }

    if audit.cited.any(cited => world.is_inherited(report, cited)) { cited_and_inherited += 1 }
  }

  expect passed >= 10 and late_problems >= 10 and cited_chains >= 10 and cited_and_inherited >= 3
}
