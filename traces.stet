// Following a refusal back to its root causes, and putting that into words.

part of shapes

// Returns a refusal and all those that it rests on, each once. Later rounds come first, so the list
// begins with the one that was asked for, and each cites only ones that are further down. It's
// empty if the record has the shape.
pub fn Report.trace(self, id: Str, shape: Str) -> List<Refusal> fails LookupError {
  first = @refusal(id, shape) else return []
  var trace: List<Refusal> = [first], seen = Set<(Text, Text)>(), at = 0
  while at < trace.size {
    for cited in trace[at].cited() {
      if seen.add(cited) {
        trace.push(@find_refusal(cited.0, cited.1) else panic("a shortage cites only refusals"))
      }
    }

    at += 1
  }

  trace.sort_by(refusal => -refusal.round)
  trace
}

// Returns the trace in words, or a line that says that the record has the shape.
pub fn Report.explain(self, id: Str, shape: Str) -> Text fails LookupError {
  trace = @trace(id, shape)
  if trace.is_empty() { return "{quoted(id)} conforms to {shape}" }
  trace.map(refusal => "{refusal}").join("\n")
}

// Returns the id and the shape of each refusal that this one rests on directly.
fn Refusal.cited(self) -> List<(Text, Text)> {
  @causes.flat_map(cause => match cause {
    :shortage(shortage) => shortage.refused.map(id => (id, shortage.rule.shape))
    :missing_field(_) | :bad_field(_, _) => []
  })
}

Refusal is Shown {
  fn text(self) -> Text {
    var text = "{quoted(@id)} is refused as {@shape}:"
    for cause in @causes { text.add("\n  {cause}") }
    text
  }
}

Cause is Shown {
  fn text(self) -> Text {
    match self {
      :missing_field(rule) => "{rule.name} is missing, but must be {rule.check}"
      :bad_field(rule, value) => "{rule.name} is {value}, but must be {rule.check}"
      :shortage(shortage) => "{shortage}"
    }
  }
}

Shortage is Shown {
  fn text(self) -> Text {
    needed = @rule.at_least.with_noun("link", "links")
    var text = "{@rule.label} needs {needed} to {@rule.shape}, but has "

    // Those that remain may have been refused since, so their number is only a limit.
    text.add(if @remaining.is_empty() { "none" } else { "at most {@remaining.size.with_commas()}" })
    if not @refused.is_empty() { text.add("; refused: {quoted_list(@refused)}") }
    if not @dangling.is_empty() { text.add("; no such record: {quoted_list(@dangling)}") }
    text
  }
}

fn quoted_list(ids: [Text]) -> Text { ids.map(id => quoted(id)).join(", ") }
