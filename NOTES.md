# Notes

## Open questions
None.

## Rules that must always hold
1. A record that is given a shape passes all of that shape's field checks, and has enough links to records that were given the shapes that it asks for. Where a rule asks for every link, only all of them are enough.
2. Nothing is refused that could have been accepted. So records that are sound apart from depending on each other conform, and a `:one_of` accepts every one of its choices, however many it has.
3. Every refusal has an explanation, and what it says about my records is true. It shows every cause, and every refused or missing record that a cause names. Only a long list of choices is ever shortened.
4. No explanation goes in a circle. Following one always ends at a bad field, at too few links, or at a link to no record where a rule asks for every link.
5. Putting my records, parts, links, shapes or rules in another order never changes a verdict.
6. Validation finishes, however long the chains and cycles are.
7. A record is the same whether its links came from `link`, `add_link` or both.
8. However I split my records into parts, they get the verdicts that they would get whole. Where no id is repeated, `validate_parts` gives all the same answers as `validate`.
9. An audit passes exactly when every record has a shape that applies to it, and conforms to each one that does.
10. No failure is hidden: each is a problem, or is a knock-on whose trace reaches a problem.
11. Selectors never change a verdict or an explanation.
12. A program whose custom checks keep to README.md's rule can be released.
13. Beyond running its check, a refusal costs no more when the check holds more.
14. No character of an id, a name or a text value is invisible in a message, and what's quoted reads back exactly.

## Other rules
- Ids, names and labels are compared exactly as they're spelled, and may be empty.
- Setting a record's field again replaces its value.
- A record's link to itself counts. It's the shortest cycle.
- Two link rules on one label are counted separately, so one link may count toward both.
- `:number` accepts an infinite float, and `:int` refuses a whole float such as 3.0.
- `:not_blank` goes by Unicode's whitespace, so it accepts text that's only a zero-width space or a byte order mark.
- Every NaN is one value. 0.0 and -0.0 are one value to `:one_of`, but they conflict between parts, since a custom check can tell them apart.
- Parts conflict even over a field that no shape mentions. Of several conflicts, `validate_parts` names the first that it meets, with the earlier value first.
- Of several slips, `Schema(…)` names a repeated name first. Then it goes shape by shape, through the link rules, the field rules and the selectors.
- A question whose id and shape are both unknown names the id.
- A link to no record breaks a rule for every link in round 0.
- Within a refusal, each kind of cause is in the order of the shape's rules, and links are in the order they were given. So another order may change the order of an explanation's parts, but not what they say.
- A shortage's message says "at most", since the links that remained may have been refused later. An audit doesn't cite those.
- The count in a shortened list of choices includes repeats.
- A value or a choice of -0.0 shows its sign. A range's bound of -0.0 reads `0`, since its sign makes no difference.
