// Whether the records are valid, and which refusals to mend. Most refusals only say that a record
// lacks a shape that it was never meant to have, and most others only pass on another's fault.

part of shapes

// A *failure* is a record's refusal as a shape that applies to it. A refusal is *inherited* if each
// of its causes is a shortage that would be met by also counting each refused link whose own
// refusal is a failure or is inherited.
//
// Each list has an entry once, in the records' order and then the schema's.
pub data Audit {
  record_count: Size,
  problems: List<Refusal>,  // The failures that aren't inherited.
  knock_ons: List<Refusal>,  // The failures that are.
  cited: List<Refusal>,  // Those that aren't failures, and that a problem or a cited one blames.
  strays: List<Text>,  // The ids of the records that no shape applies to.
}

pub fn Audit.passed(self) -> Bool {
  @problems.is_empty() and @knock_ons.is_empty() and @strays.is_empty()
}

Audit is Shown {
  fn text(self) -> Text {
    if @passed() { return "passed: {@record_count.with_noun("record")}" }

    var text = "failed: {@problems.size.with_noun("problem")}, "
    text.add("{@knock_ons.size.with_noun("knock-on")}, {@strays.size.with_noun("stray")}")
    for refusal in @problems { text.add("\n{refusal}") }
    for id in @strays { text.add("\nno shape applies to {quoted(id)}") }
    if not @cited.is_empty() { text.add("\ncited:") }
    for refusal in @cited { text.add("\n{refusal}") }
    text
  }
}

// Holds each record to the shapes that apply to it.
pub fn Report.audit(self) -> Audit {
  is_failure = List.filled_by(@rounds.size, candidate => @is_failure_at(candidate))
  late = @refused_after_round_0()
  is_inherited = @mark_inherited(late, is_failure)
  is_problem = List.filled_by(@rounds.size, at => is_failure[at] and not is_inherited[at])
  is_knock_on = List.filled_by(@rounds.size, at => is_failure[at] and is_inherited[at])
  is_cited = @mark_cited(late, is_failure, is_problem)
  Audit {
    record_count: @records.size,
    problems: @marked_refusals(is_problem),
    knock_ons: @marked_refusals(is_knock_on),
    cited: @marked_refusals(is_cited),
    strays: @strays(),
  }
}

fn Report.is_failure_at(self, candidate: Size) -> Bool {
  @rounds[candidate] is not none and @shape_at(candidate).applies_to(@record_at(candidate))
}

fn Report.strays(self) -> List<Text> {
  @records.filter_map((id, record) => {
    if @schema.shapes.any((_, shape) => shape.applies_to(record)) { none } else { id }
  })
}

// Returns the only candidates that can blame others. Earlier rounds come first, so each comes after
// any of them that it blames.
fn Report.refused_after_round_0(self) -> List<Size> {
  var late = List<Size>()
  for candidate, verdict in @rounds {
    if verdict is some(round) and round > 0 { late.push(candidate) }
  }

  late.sort_by_int(candidate => @round_at(candidate))
  late
}

// A refusal of round 0 has no refused links, so it's never inherited.
fn Report.mark_inherited(self, late: [Size], is_failure: [Bool]) -> List<Bool> {
  var is_inherited = List.filled(@rounds.size, false)
  for candidate in late {
    is_inherited[candidate] = @inherits(candidate, is_failure, is_inherited)
  }

  is_inherited
}

// This goes by the rules and not by the refusal's causes, since most of these refusals are in no
// list and needn't be built. A rule that isn't a cause is met by the links that remained.
fn Report.inherits(self, candidate: Size, is_failure: [Bool], is_inherited: [Bool]) -> Bool {
  record = @record_at(candidate)
  shape = @shape_at(candidate)
  round = @round_at(candidate)
  shape.field_rules.all(rule => rule.accepts(record)) and shape.link_rules.all(rule => {
    counted = targets_of(@schema, @records, record, rule).count(target => {
      was_refused = @rounds[target] is some(earlier) and earlier < round
      not was_refused or is_failure[target] or is_inherited[target]
    })

    counted >= rule.needed_of(record)
  })
}

// Later rounds go first, so a candidate is reached after all that could cite it.
fn Report.mark_cited(self, late: [Size], is_failure: [Bool], is_problem: [Bool]) -> List<Bool> {
  var is_cited = List.filled(@rounds.size, false)
  for candidate in reverse late {
    if not is_problem[candidate] and not is_cited[candidate] { continue }
    for (id, shape) in @refusal_at(candidate).blamed() {
      blamed = @candidate_of(id, shape)
      if not is_failure[blamed] { is_cited[blamed] = true }
    }
  }

  is_cited
}

fn Report.marked_refusals(self, is_marked: [Bool]) -> List<Refusal> {
  var refusals = List<Refusal>()
  for candidate, marked in is_marked {
    if marked { refusals.push(@refusal_at(candidate)) }
  }

  refusals
}

fn Report.refusal_at(self, candidate: Size) -> Refusal {
  id = @records.key_at(candidate / @schema.shapes.size)
  shape = @schema.shapes.key_at(candidate % @schema.shapes.size)
  @find_refusal(id, shape) else panic("the candidate was refused")
}

fn Report.round_at(self, candidate: Size) -> Size {
  @rounds[candidate] else panic("the candidate was refused")
}

fn Report.record_at(self, candidate: Size) -> read Record {
  @records.value_at(candidate / @schema.shapes.size)
}

fn Report.shape_at(self, candidate: Size) -> read Shape {
  @schema.shapes.value_at(candidate % @schema.shapes.size)
}
