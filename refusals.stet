// Why a record doesn't have a shape. A refusal is worked out when it's asked for, from the rounds
// that the report keeps, since most records lack most shapes and few of those matter to anyone.

part of shapes

// The causes are all the rules that the record broke in the round that refused it. In round 0 they
// are facts about the record itself. In a later one they're shortages left by earlier rounds.
pub data Refusal { id: Text, shape: Text, round: Size, causes: List<Cause> }

Refusal is Shown {
  fn text(self) -> Text {
    claim every cause in @causes { result.contains("\n  {cause}") }

    var text = "{quoted(@id)} is refused as {named(@shape)}:"
    for cause in @causes { text.add("\n  {cause}") }
    text
  }
}

pub type Cause = missing_field(SharedRule) | bad_field(SharedRule, Value) | shortage(Shortage)

Cause is Shown {
  fn text(self) -> Text {
    claim if self is :shortage(shortage) { result == "{shortage}" }

    match self {
      :missing_field(broken) => field_text(broken.rule(), "missing")
      :bad_field(broken, value) => field_text(broken.rule(), "{value}")
      :shortage(shortage) => "{shortage}"
    }
  }
}

fn field_text(rule: FieldRule, found: Str) -> Text {
  "{named(rule.name)} is {found}, but must be {rule.check}"
}

// Points to a field rule in the report's schema. A copy of the rule would cost as much as all that
// its check holds, which may be a whole catalog. Shapes and schemas can't keep their rules frozen
// instead, since they could then no longer be constants.
pub type SharedRule { schema: Frozen<Schema>, shape_at: Size, rule_at: Size }
  where shape_at < schema.shapes.size
    and rule_at < schema.shapes.value_at(shape_at).field_rules.size

// Lends the whole rule, even after its report is gone.
pub fn SharedRule.rule(self) -> read FieldRule {
  @schema.shapes.value_at(@shape_at).field_rules[@rule_at]
}

SharedRule is Equal {
  fn equals(self, other: SharedRule) -> Bool { @rule() == other.rule() }
}

// Sorts the ids that a record links to under the rule's label. Fewer remain than the rule needs,
// which is its minimum, or all of them if it's for every link.
pub data Shortage {
  rule: LinkRule,
  remaining: List<Text>,  // Still assumed to have the rule's shape, though they may lose it too.
  refused: List<Text>,    // Refused that shape in an earlier round.
  dangling: List<Text>,   // No record has these ids.
}

Shortage is Shown {
  fn text(self) -> Text {
    claim every id in @refused { result.contains(quoted(id)) }
    claim every id in @dangling { result.contains(quoted(id)) }

    var text = "{named(@rule.label)} needs "
    if @rule.is_for_every_link {
      text.add("every link to be to {named(@rule.shape)}")
    } else {
      text.add("{@rule.at_least.with_noun("link", "links")} to {named(@rule.shape)}, but has ")

      // Those that remain may have been refused since, so their number is only a limit.
      text.add(
        if @remaining.is_empty() { "none" } else { "at most {@remaining.size.with_commas()}" }
      )
    }

    if not @refused.is_empty() { text.add("; refused: {quoted_list(@refused)}") }
    if not @dangling.is_empty() { text.add("; no such record: {quoted_list(@dangling)}") }
    text
  }
}

// Returns why a record doesn't have a shape, or none if it does.
pub fn Report.refusal(self, id: Str, shape: Str) -> Refusal? fails LookupError {
  claim fails == not (@records.has(id) and @schema.shapes.has(shape))
  claim if fails error { @is_unknown(error, id, shape) }
  claim if succeeds { (result is none) == @has_shape(id, shape) }
  claim if succeeds and result is some(found) {
    found.id == id and found.shape == shape and @is_faithful(found)
  }

  @check_names(id, shape)
  @find_refusal(id, shape)
}

// Returns the refusals of all the shapes that a record doesn't have, in the schema's order.
pub fn Report.refusals_of(self, id: Str) -> List<Refusal> fails LookupError {
  spec lacked = @schema.shapes.keys().filter(shape => not @has_shape(id, shape))

  claim fails == not @records.has(id)
  claim if fails error { error == :unknown_record(id) }
  claim if succeeds {
    result.size == lacked.size and every at, found in result {
      found.id == id and found.shape == lacked[at] and @is_faithful(found)
    }
  }

  if not @records.has(id) { fail :unknown_record(id) }
  @schema.shapes.keys().filter_map(shape => @find_refusal(id, shape))
}

fn Report.find_refusal(self, id: Str, name: Str) -> Refusal? {
  proved require @records.has(id) and @schema.shapes.has(name)
  claim (result is none) == @has_shape(id, name)
  claim if result is some(found) {
    found.id == id and found.shape == name and @is_faithful(found)
  }

  round = try @round_of(id, name)
  record = @records[id]
  shape_at = @schema.shapes.position(name) else panic("the shape's name was checked")
  shape = @schema.shapes.value_at(shape_at)
  proof refused_broke_a_rule(self, id, name, round)
  causes = field_causes(record, @schema, shape_at) + @link_causes(record, shape, round)
  Refusal { id, shape: name, round, causes }
}

fn field_causes(record: Record, schema: Frozen<Schema>, shape_at: Size) -> List<Cause> {
  proved require shape_at < schema.shapes.size

  spec shape = schema.shapes.value_at(shape_at)
  claim result.is_empty() == passes_fields(record, shape)
  claim every cause in result { is_real_field_cause(record, shape, cause) }
  claim are_about_fields(result, shape.field_rules.filter(rule => not passes_field(record, rule)))

  var causes = List<Cause>()
  for rule_at in 0..schema.shapes.value_at(shape_at).field_rules.size {
    // There's a cause for each broken rule so far, in order.
    invariant are_about_fields(
      causes,
      shape.field_rules[..rule_at].filter(done => not passes_field(record, done)),
    )

    // Each cause is real, and there's none only while every rule has passed.
    invariant (every cause in causes { is_real_field_cause(record, shape, cause) })
      and causes.is_empty()
        == every done in shape.field_rules[..rule_at] { passes_field(record, done) }

    shared = SharedRule { schema, shape_at, rule_at }
    if field_cause(record, shared) is some(cause) { causes.push(cause) }
  }

  causes
}

fn field_cause(record: Record, shared: SharedRule) -> Cause? {
  spec rule = shared.rule()

  claim (result is none) == passes_field(record, rule)
  claim if result is some(cause) {
    match cause {
      :missing_field(broken) => identical(broken.rule(), rule) and not record.fields.has(rule.name)
      :bad_field(broken, found) =>
        identical(broken.rule(), rule) and identical(record.fields.get(rule.name), some(found))
      :shortage(_) => false
    }
  }

  if shared.rule().accepts(record) { return none }
  value = record.fields.get(shared.rule().name) else return :missing_field(shared)
  :bad_field(shared, value)
}

fn Report.link_causes(self, record: Record, shape: Shape, round: Size) -> List<Cause> {
  proved require every rule in shape.link_rules { @schema.shapes.has(rule.shape) }
  claim result.is_empty() == every rule in shape.link_rules { not @was_short(record, rule, round) }
  claim every cause in result { @is_real_cause(record, shape, cause, round) }
  claim are_about_links(result, shape.link_rules.filter(rule => @was_short(record, rule, round)))

  var causes = List<Cause>()
  for at, rule in shape.link_rules {
    // There's a cause for each short rule so far, in order.
    invariant are_about_links(
      causes,
      shape.link_rules[..at].filter(done => @was_short(record, done, round)),
    )

    // Each cause is real, and there's none only while no rule has been short.
    invariant (every cause in causes { @is_real_cause(record, shape, cause, round) })
      and causes.is_empty()
        == every done in shape.link_rules[..at] { not @was_short(record, done, round) }

    if @link_cause(record, rule, round) is some(cause) { causes.push(cause) }
  }

  causes
}

// Judges a link rule as it stood when a round began. Counting a target that was refused in that
// round or a later one could make two refusals blame each other.
fn Report.link_cause(self, record: Record, rule: LinkRule, round: Size) -> Cause? {
  proved require @schema.shapes.has(rule.shape)
  claim (result is none) != @was_short(record, rule, round)
  claim if result is some(cause) {
    cause is :shortage(shortage)
      and shortage.rule == rule
      and @is_real_shortage(record, shortage, round)
  }

  if @had_enough_links(record, rule, round) { return none }
  :shortage(@sort_links(record, rule, round))
}

fn Report.sort_links(self, record: Record, rule: LinkRule, round: Size) -> Shortage {
  proved require @schema.shapes.has(rule.shape)

  spec all = linked(record, rule.label)
  claim result.rule == rule
  claim result.remaining == all.filter(id => @had_shape(id, rule.shape, round))
  claim result.refused
    == all.filter(id => @records.has(id) and not @had_shape(id, rule.shape, round))
  claim result.dangling == all.filter(id => not @records.has(id))

  var remaining = List<Text>(), refused = List<Text>(), dangling = List<Text>()
  for at, id in record.linked_ids(rule.label) {
    // Each link so far is in just the list that it belongs to, in order.
    invariant remaining == all[..at].filter(done => @had_shape(done, rule.shape, round))
      and refused
        == all[..at].filter(done => @records.has(done) and not @had_shape(done, rule.shape, round))
      and dangling == all[..at].filter(done => not @records.has(done))

    if @was_assumed(id, rule.shape, round) {
      remaining.push(id)
    } else if @records.has(id) {
      refused.push(id)
    } else {
      dangling.push(id)
    }
  }

  Shortage { rule, remaining, refused, dangling }
}

// Stops at the link that meets the rule, and copies none. A large record's refusal is worked out
// again for each trace that reaches it.
fn Report.had_enough_links(self, record: Record, rule: LinkRule, round: Size) -> Bool {
  proved require @schema.shapes.has(rule.shape)
  claim result != @was_short(record, rule, round)

  var lacking: Int = rule.needed_of(record)
  ids = record.links.get(rule.label) else return lacking == 0
  for at in 0..ids.size {
    invariant 0 <= lacking
    invariant lacking
      == needed(record, rule)
        - linked(record, rule.label)[..at].count(to => @had_shape(to, rule.shape, round))

    if lacking == 0 { return true }
    id = ids.key_at(at)
    if @was_assumed(id, rule.shape, round) { lacking -= 1 }
  }

  lacking == 0
}

// Whether a link to that id still counted when the round began.
fn Report.was_assumed(self, id: Str, shape: Str, round: Size) -> Bool {
  claim result == @had_shape(id, shape, round)

  @records.has(id) and not (@round_of(id, shape) is some(refused_in) and refused_in < round)
}
