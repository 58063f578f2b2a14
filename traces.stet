// Following a refusal back to its root causes.

part of shapes

// Returns a refusal and all those that it rests on, each once. Later rounds come first, so the list
// begins with the one that was asked for, and each cites only ones that are further down. It's
// empty if the record has the shape.
pub fn Report.trace(self, id: Str, shape: Str) -> List<Refusal> fails LookupError {
  claim terminates
  claim fails == not (@records.has(id) and @schema.shapes.has(shape))
  claim if fails error { @is_unknown(error, id, shape) }
  claim if succeeds { result.is_empty() == @has_shape(id, shape) }
  claim if succeeds and result.first() is some(top) { top.id == id and top.shape == shape }
  claim if succeeds {
    every refusal in result { @is_faithful(refusal) }
  }

  claim if succeeds { result.all_distinct(refusal => refusal.subject()) }
  claim if succeeds { has_blamed_further_down(result) and has_only_blamed(result) }
  claim if succeeds { has_later_rounds_first(result) }

  // Nobody is left with a trace that leads nowhere.
  claim if succeeds and result.last() is some(bottom) { @has_concrete_cause(bottom) }

  first = @refusal(id, shape) else return []
  var trace = @gather(first)
  spec gathered = trace
  trace.sort_by(refusal => -refusal.round)
  proof sorting_puts_blame_in_order(self, gathered, trace)
  proof blame_ends_at_a_concrete_cause(self, trace[trace.size - 1])
  trace
}

// Returns a refusal and all those that it rests on, nearest first.
fn Report.gather(self, take first: Refusal) -> List<Refusal> {
  proved require @is_faithful(first)
  claim terminates
  claim @is_gathered(result) and identical(result[0], old first) and is_closed(result)

  var found: List<Refusal> = [first], seen = Set<(Text, Text)>(), at = 0
  while at < found.size {
    invariant 0 <= at <= found.size and @is_gathered(found) and identical(found[0], old first)
    invariant lists_all_but_first(seen, found) and has_blamed_by(seen, found, at)
    invariant found.size <= @rounds.size
    decreases @rounds.size - at

    spec current = found[at]
    all_blamed = found[at].blamed()
    for done, blamed in all_blamed {
      invariant at < found.size and identical(found[at], current)
      invariant @is_gathered(found) and identical(found[0], old first)
      invariant lists_all_but_first(seen, found) and has_blamed_by(seen, found, at)
      invariant every pair in all_blamed[..done] { seen.has(pair) }

      proof blamed_was_refused_earlier(self, current, blamed)
      spec before = found
      if seen.add(blamed) {
        // This rules out the panic below.
        prove not @has_shape(blamed.0, blamed.1)
        next = @find_refusal(blamed.0, blamed.1) else panic("a shortage cites only refusals")
        proof gathering_goes_on(self, before, at, next)
        found.push(next)
      }
    }

    proof gathered_are_few(self, found)
    at += 1
  }

  found
}

// Returns the trace in words, or a line that says that the record has the shape.
pub fn Report.explain(self, id: Str, shape: Str) -> Text fails LookupError {
  claim terminates
  claim fails == not (@records.has(id) and @schema.shapes.has(shape))
  claim if fails error { @is_unknown(error, id, shape) }

  // With the claims on the messages in refusals.stet, this leaves out no cause or record.
  claim if succeeds {
    every refusal in @trace(id, shape) { result.contains("{refusal}") }
  }

  trace = @trace(id, shape)
  if trace.is_empty() { return "{quoted(id)} conforms to {named(shape)}" }
  trace.map(refusal => "{refusal}").join("\n")
}

// Returns the id and the shape of each refusal that this one rests on directly.
fn Refusal.blamed(self) -> List<(Text, Text)> {
  claim every pair: (Text, Text) { result.has(pair) == @blames(pair) }

  @causes.flat_map(cause => match cause {
    :shortage(shortage) => shortage.refused.map(id => (id, shortage.rule.shape))
    :missing_field(_) | :bad_field(_, _) => []
  })
}
