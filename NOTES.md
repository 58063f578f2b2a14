# Notes

## Open questions
SPEC.md leaves these open. Each has the answer that the package gives today.
- **Which records are candidates for which shapes?** Every record is a candidate for every shape. To keep a shape to one kind of record, give it a check on a field such as `kind`.
- **Do two links to one record count twice?** No. A team that lists Ann twice has one member.
- **Is a link to a record that wasn't given an error?** No. It doesn't count toward a minimum, and a shortage names it.
- **Does a record's link to itself count?** Yes. It's the shortest cycle.
- **Does an explanation list all that's wrong?** It lists all that was wrong when the assumption was withdrawn. A link that was lost later is left out, since this very refusal may have caused the loss.
- **May a custom check call `validate`?** No. It runs, but the program can't be released, because Report's claim would then be defined in terms of itself. Allowing it means giving up that claim, which the proofs of verdicts and refusals rest on.

## Rules that must always hold
1. A record that is given a shape passes all of that shape's field checks, and has enough links to records that were given the shapes that it asks for.
2. Records that are sound apart from depending on each other conform. Nothing is refused that could have been accepted.
3. Every refusal has an explanation, and what it says about my records is true.
4. No explanation goes in a circle. Following one always ends at a bad field or at too few links.
5. Putting my records, links, shapes or rules in another order never changes a verdict.
6. Validation finishes, however long the chains and cycles are.

## Other rules
- Ids, names and labels are compared exactly as they're spelled, and may be empty.
- Setting a record's field again replaces its value. Giving a shape two rules for one field asks for both.
- Two link rules on one label are counted separately, so one link may count toward both.
- Shapes are listed in the schema's order, and records and links in the order they were given. A refusal's field causes come before its shortages.
- The order of the input may change the order of an explanation's parts, but not what they say.
- `:number` accepts an infinite float, and `:int` refuses a whole float such as 3.0.
- `:not_blank` goes by Unicode's whitespace, so it accepts text that's only a zero-width space or a byte order mark.
- To `:one_of`, every NaN is one value, and so are 0.0 and -0.0.
- A message puts ids and text values in quotes, and escapes control characters and line breaks in them, so that each reads back as a JSON string.
- A name or a label is quoted in that way only if it's empty, begins or ends with whitespace, or has a double quote, a control character or a line break. A custom check's description is never quoted, but its control characters and line breaks are escaped.
- A shortage's message says "at most", since the links that remained may have been refused later.
