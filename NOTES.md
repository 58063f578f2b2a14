# Notes

## Open questions
None.

## Rules that must always hold
1. A record that is given a shape passes all of that shape's field checks, and has enough links to records that were given the shapes that it asks for. Where a rule asks for every link, only all of them are enough.
2. Records that are sound apart from depending on each other conform. Nothing is refused that could have been accepted.
3. Every refusal has an explanation, and what it says about my records is true.
4. No explanation goes in a circle. Following one always ends at a bad field, at too few links, or at a link to no record where a rule asks for every link.
5. Putting my records, parts, links, shapes or rules in another order never changes a verdict.
6. Validation finishes, however long the chains and cycles are.
7. A record is the same whether its links came from `link`, `add_link` or both.
8. A `:one_of` accepts every one of its choices, however many it has. Shortening the list in a message never changes a verdict.
9. An explanation shows every cause, and every refused or missing record that a cause names. Only a long list of choices is ever shortened.
10. An audit passes exactly when every record has a shape that applies to it, and conforms to each one that does.
11. No failure is hidden: each is a problem, or is a knock-on whose trace reaches a problem.
12. Selectors never change a verdict or an explanation.
13. However I split my records into parts, they get the verdicts that they would get whole.
14. Where no id is repeated, `validate` and `validate_parts` give the same answers.
15. A program whose custom checks keep to README.md's rule can be released.
16. Beyond running its check, a refusal costs no more when the check holds more.
17. No character of an id, a name or a text value is invisible in a message, and what's quoted reads back exactly.

## Other rules
- Every record is a candidate for every shape, whatever the shape's selectors. To keep a shape to one kind of record, give it a check on a field such as `kind`.
- Two links to one record count once. A team that lists Ann twice has one member.
- A link to a record that wasn't given isn't an error. It doesn't count toward a minimum, it breaks a rule for every link in round 0, and a shortage names it.
- A record's link to itself counts. It's the shortest cycle.
- An explanation lists all that was wrong when the assumption was withdrawn. A link that was lost later is left out, since this very refusal may have caused the loss.
- `add_link` changes a record in place, in a time that doesn't grow with the links or fields that the record has.
- Ids, names and labels are compared exactly as they're spelled, and may be empty.
- Setting a record's field again replaces its value. Giving a shape two rules for one field asks for both.
- Parts that give a field different values fail. They may repeat it only with the very same value, even if no shape mentions it. Every NaN is one value. 30 and 30.0 conflict, and so do 0.0 and -0.0, which a custom check can tell apart.
- Of several conflicts, `validate_parts` names the first that it meets, with the earlier value first.
- Two link rules on one label are counted separately, so one link may count toward both.
- Shapes are listed in the schema's order, and records and links in the order they were given. A refusal's field causes come before its shortages.
- The order of records, links, shapes and rules may change the order of an explanation's parts, but not what they say.
- `:number` accepts an infinite float, and `:int` refuses a whole float such as 3.0.
- `:not_blank` goes by Unicode's whitespace, so it accepts text that's only a zero-width space or a byte order mark.
- To `:one_of`, every NaN is one value, and so are 0.0 and -0.0.
- A `:one_of` with more than ten choices reads `one of N choices, starting with A, B, C, D, E`. N counts repeats and has commas between thousands, and A to E are the first five as given. A refusal's cause still gives the whole list.
- A value or a choice of -0.0 shows its sign. A range's bound of -0.0 reads `0`, since its sign makes no difference.
- A shortage's message says "at most", since the links that remained may have been refused later.
- A selector's check is run only by `audit` and `applies_to`. A record that lacks the field isn't selected, even by `:anything`.
- A shortage cites only the links that it lists as refused, and not one that remained and was refused later.
- An inherited refusal that isn't a failure is cited like any other, if a problem or a cited refusal names it. A knock-on cites nothing.
- An audit goes by the causes that each refusal has. So mending its problems can bring others to light, where a knock-on lost another link in a later round.
