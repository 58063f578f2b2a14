// Whether the records are valid, and which refusals to mend. Most refusals only say that a record
// lacks a shape that it was never meant to have, and most others only pass on another's fault.

part of shapes

// A *failure* is a record's refusal as a shape that applies to it. A refusal is *inherited* if each
// of its causes is a shortage that would be met by also counting each refused link whose own
// refusal is a failure or is inherited.
//
// Each list has an entry once, in the records' order and then the schema's.
pub data Audit {
  record_count: Size,
  problems: List<Refusal>,  // The failures that aren't inherited.
  knock_ons: List<Refusal>,  // The failures that are.
  cited: List<Refusal>,  // Those that aren't failures, and that a problem or a cited one blames.
  strays: List<Text>,  // The ids of the records that no shape applies to.
}

pub fn Audit.passed(self) -> Bool {
  @problems.is_empty() and @knock_ons.is_empty() and @strays.is_empty()
}

Audit is Shown {
  fn text(self) -> Text {
    claim every refusal in @problems { result.contains("\n{refusal}") }
    claim every id in @strays { result.contains("\nno shape applies to {quoted(id)}") }
    claim @passed() or every refusal in @cited { result.contains("\n{refusal}") }

    if @passed() { return "passed: {@record_count.with_noun("record")}" }

    var text = "failed: {@problems.size.with_noun("problem")}, "
    text.add("{@knock_ons.size.with_noun("knock-on")}, {@strays.size.with_noun("stray")}")
    for refusal in @problems { text.add("\n{refusal}") }
    for id in @strays { text.add("\nno shape applies to {quoted(id)}") }
    if not @cited.is_empty() { text.add("\ncited:") }
    for at, refusal in @cited {
      // The text has each cited refusal so far.
      invariant every done in @cited[..at] { text.contains("\n{done}") }

      text.add("\n{refusal}")
    }

    text
  }
}

// Holds each record to the shapes that apply to it.
pub fn Report.audit(self) -> Audit {
  claim terminates
  claim result.record_count == @records.size
  claim every id: Text {
    every name: Text { lists(result.problems, id, name) == @is_problem(id, name) }
  }

  claim every id: Text {
    every name: Text { lists(result.knock_ons, id, name) == @is_knock_on(id, name) }
  }

  // Blame never goes in a circle, so only one set of refusals can meet this.
  claim every id: Text {
    every name: Text {
      lists(result.cited, id, name)
        == (not @is_failure(id, name)
          and (any_blames(result.problems, id, name) or any_blames(result.cited, id, name)))
    }
  }

  claim result.strays == @records.keys().filter(id => @is_stray(id))
  claim @gives_in_order(result.problems)
    and @gives_in_order(result.knock_ons)
    and @gives_in_order(result.cited)

  proof numbering_is_one_to_one(self)
  is_failure = List.filled_by(@rounds.size, candidate => @is_failure_at(candidate))
  late = @refused_after_round_0()
  is_inherited = @mark_inherited(late, is_failure)
  is_problem = List.filled_by(@rounds.size, at => is_failure[at] and not is_inherited[at])
  is_knock_on = List.filled_by(@rounds.size, at => is_failure[at] and is_inherited[at])
  is_cited = @mark_cited(late, is_failure, is_problem)

  problems = @marked_refusals(is_problem)
  knock_ons = @marked_refusals(is_knock_on)
  cited = @marked_refusals(is_cited)
  proof citing_carries_over(self, late, is_failure, is_problem, is_cited, problems, cited)
  Audit { record_count: @records.size, problems, knock_ons, cited, strays: @strays() }
}

fn Report.is_failure_at(self, candidate: Size) -> Bool {
  proved require candidate < @rounds.size
  claim result == @is_failure(@id_at(candidate), @name_at(candidate))

  if @rounds[candidate] is none { return false }
  (record_at, shape_at) = positions_of(@schema, candidate)
  @schema.shapes.value_at(shape_at).applies_to(@records.value_at(record_at))
}

fn Report.strays(self) -> List<Text> {
  claim result == @records.keys().filter(id => @is_stray(id))

  var strays = List<Text>()
  for at in 0..@records.size {
    // The strays so far are listed, in order.
    invariant strays == @records.keys()[..at].filter(id => @is_stray(id))

    id = @records.key_at(at)
    if @nothing_applies_to(id) { strays.push(id) }
  }

  strays
}

fn Report.nothing_applies_to(self, id: Str) -> Bool {
  claim result == @is_stray(id)

  record = @records[id]
  not @schema.shapes.any((_, shape) => shape.applies_to(record))
}

// Returns the only candidates that can blame others. Earlier rounds come first, so each comes after
// any of them that it blames.
fn Report.refused_after_round_0(self) -> List<Size> {
  claim @has_late_in_order(result)

  var late = List<Size>()
  for candidate, verdict in @rounds {
    invariant every listed in late { @is_late(listed) }
    invariant every done in 0..candidate {
      if @is_late(done) { late.has(done) }
    }

    if verdict is some(round) and round > 0 { late.push(candidate) }
  }

  late.sort_by_int(candidate => @round_at(candidate))
  late
}

// A refusal of round 0 has no refused links, so it's never inherited.
fn Report.mark_inherited(self, late: [Size], is_failure: [Bool]) -> List<Bool> {
  proved require @has_late_in_order(late) and @marks_failures(is_failure)
  claim result.size == @rounds.size
  claim every candidate, marked in result { marked == @is_inherited_at(candidate) }

  proof only_late_are_inherited(self)
  var is_inherited = List.filled(@rounds.size, false)
  for at, candidate in late {
    invariant every other in 0..@rounds.size {
      is_inherited[other] == (@is_inherited_at(other) and late[..at].has(other))
    }

    is_inherited[candidate] = @inherits(candidate, is_failure, is_inherited)
  }

  is_inherited
}

// This goes by the rules and not by the refusal's causes, since most of these refusals are in no
// list and needn't be built. A rule that isn't a cause is met by the links that remained.
fn Report.inherits(self, candidate: Size, is_failure: [Bool], is_inherited: [Bool]) -> Bool {
  proved require @is_late(candidate) and @marks_failures(is_failure)
  proved require @marks_inherited_before(is_inherited, @rounds[candidate] else 0)
  claim result == @is_inherited_at(candidate)

  (record_at, shape_at) = positions_of(@schema, candidate)
  record = @records.value_at(record_at)
  shape = @schema.shapes.value_at(shape_at)
  round = @round_at(candidate)

  // These are the record, the shape and the round that the claim speaks of.
  proof {
    id = @id_at(candidate)
    name = @name_at(candidate)
    numbering_is_one_to_one(self)
    prove identical(@records.get(id), some(record))
    prove identical(@schema.shapes.get(name), some(shape))
    inheritance_goes_by_rules(self, id, name, round)
  }

  shape.field_rules.all(rule => rule.accepts(record))
    and shape.link_rules.all(
      rule => @has_enough_excused(record, rule, round, is_failure, is_inherited)
    )
}

fn Report.has_enough_excused(
  self,
  record: Record,
  rule: LinkRule,
  round: Size,
  is_failure: [Bool],
  is_inherited: [Bool],
) -> Bool {
  proved require @marks_failures(is_failure) and @marks_inherited_before(is_inherited, round)
  proved require @schema.shapes.has(rule.shape)
  claim result == @is_met_if_excused(record, rule, round)

  excused = record.linked_ids(rule.label)
    .count(to => @excuses(to, rule.shape, round, is_failure, is_inherited))
  excused >= rule.needed_of(record)
}

// Whether the marks so far excuse a link to that id.
fn Report.excuses(
  self,
  id: Str,
  shape: Str,
  round: Size,
  is_failure: [Bool],
  is_inherited: [Bool],
) -> Bool {
  proved require @marks_failures(is_failure) and @marks_inherited_before(is_inherited, round)
  proved require @schema.shapes.has(shape)
  claim result == @is_excused(id, shape, round)

  if not @records.has(id) { return false }

  // The target's marks are about this id and shape.
  proof numbering_is_one_to_one(self)
  target = @candidate_of(id, shape)
  was_refused = @rounds[target] is some(earlier) and earlier < round
  not was_refused or is_failure[target] or is_inherited[target]
}

// Later rounds go first, so a candidate is reached after all that could cite it.
fn Report.mark_cited(self, late: [Size], is_failure: [Bool], is_problem: [Bool]) -> List<Bool> {
  proved require @has_late_in_order(late)
  proved require is_failure.size == @rounds.size and is_problem.size == @rounds.size
  claim @cites_only_blamed(result, is_failure, is_problem)
  claim @cites_all_blamed(result, is_failure, is_problem, late)

  var is_cited = List.filled(@rounds.size, false)
  for at, candidate in reverse late {
    // Each mark has a problem or a cited refusal behind it.
    invariant @cites_only_blamed(is_cited, is_failure, is_problem)

    // Those that were skipped stay unmarked, since blame only goes to earlier rounds.
    invariant @cites_all_blamed(is_cited, is_failure, is_problem, late[at..])

    if is_problem[candidate] or is_cited[candidate] {
      proof blame_goes_back(self, candidate)
      @cite_blamed(edit is_cited, candidate, is_failure)
    }
  }

  is_cited
}

fn Report.cite_blamed(self, edit is_cited: [Bool], candidate: Size, is_failure: [Bool]) {
  proved require candidate < @rounds.size
  proved require is_cited.size == @rounds.size and is_failure.size == @rounds.size
  claim every other in 0..@rounds.size {
    is_cited[other]
      == ((old is_cited)[other] or (@blames_at(candidate, other) and not is_failure[other]))
  }

  all_blamed = @blamed_by(candidate)
  for done, blamed in all_blamed {
    invariant every other in 0..@rounds.size {
      is_cited[other]
        == ((old is_cited)[other] or (all_blamed[..done].has(other) and not is_failure[other]))
    }

    if not is_failure[blamed] { is_cited[blamed] = true }
  }
}

fn Report.blamed_by(self, candidate: Size) -> List<Size> {
  proved require candidate < @rounds.size
  claim every other in 0..@rounds.size { result.has(other) == @blames_at(candidate, other) }

  refusal = @refusal_at(candidate)
  blamed = refusal.blamed()
  proof numbering_is_one_to_one(self)
  prove every other in 0..@rounds.size {
    blamed.has((@id_at(other), @name_at(other))) == @blames_at(candidate, other)
  } by {
    blame_follows_rounds(self, refusal, @id_at(other), @name_at(other))
  }

  blamed.map(((id, shape)) => @candidate_of(id, shape))
}

fn Report.marked_refusals(self, is_marked: [Bool]) -> List<Refusal> {
  proved require is_marked.size == @rounds.size
  claim @gives_in_order(result) and @lists_marked(result, is_marked)

  proof numbering_is_one_to_one(self)
  var refusals = List<Refusal>()
  for candidate, marked in is_marked {
    invariant every refusal in refusals {
      0 <= @number(refusal) < candidate and is_marked[@number(refusal)]
    }

    // None that's marked has been skipped.
    invariant every done in 0..candidate {
      if is_marked[done] { lists(refusals, @id_at(done), @name_at(done)) }
    }

    if marked { refusals.push(@refusal_at(candidate)) }
  }

  refusals
}

fn Report.refusal_at(self, candidate: Size) -> Refusal {
  proved require candidate < @rounds.size
  claim result.id == @id_at(candidate) and result.shape == @name_at(candidate)
  claim @is_faithful(result) and @number(result) == candidate

  (record_at, shape_at) = positions_of(@schema, candidate)
  id = @records.key_at(record_at)
  shape = @schema.shapes.key_at(shape_at)
  @find_refusal(id, shape) else panic("the candidate was refused")
}

fn Report.round_at(self, candidate: Size) -> Size {
  @rounds[candidate] else panic("the candidate was refused")
}
