# shapes
A Stet package that validates linked records against shapes, even where the links go in cycles, and traces each refusal to its cause. Its audit says whether your data is valid, and what to mend.

Say that a team needs two valid members, and each member needs a valid team. Neither can be checked first. So the package assumes that every record has every shape, and withdraws that assumption wherever it fails, until nothing changes. A sound cycle survives, and a bad field brings down just what depended on it.

## Using it
Add it to your project with `stet add PATH/TO/THIS/FOLDER local/shapes`.

```stet
import local/shapes { Record, Schema, Shape }

fn main() {
  schema = Schema([
    Shape("Team").field("title", :not_blank).links("member", at_least: 2, to: "Member"),
    Shape("Member").field("age", :int_between(18, 120)).links("team", at_least: 1, to: "Team"),
  ])

  report = schema.validate([
    Record("blue").field("title", :text("Blue Jays")).link("member", "cy").link("member", "di"),
    Record("cy").field("age", :int(41)).link("team", "blue"),
    Record("di").field("age", :int(7)).link("team", "blue"),
  ])

  Console.print(report.explain("cy", "Member"))
}
```
```text
"cy" is refused as Member:
  team needs 1 link to Team, but has none; refused: "blue"
"blue" is refused as Team:
  member needs 2 links to Member, but has at most 1; refused: "di"
"di" is refused as Member:
  age is 7, but must be an integer from 18 to 120
```
Make Di 27, and all three conform. demo/main.stet is a longer example, which `stet build demo/main.stet -o tmp/demo && tmp/demo` builds and runs.

### Records and shapes
A record has an id, fields, and labeled links to other ids. A field holds `:text(…)`, `:int(…)`, `:float(…)` or `:bool(…)`.

A shape has any number of rules, made by `field`, `optional_field`, `links` and `every_link`. It ignores the fields and links that it doesn't mention.

- `links("member", at_least: 2, to: "Member")` counts the different records, under one label, that have the shape it names. Links to other records, or to ids that no record has, are allowed and don't count.
- `every_link("member", to: "Member")` asks that every link under the label is to a record with that shape. Having no such links meets it, and a link to no record breaks it. Its cause is a `:shortage` too, whose rule has `is_for_every_link` set and an `at_least` of 0.

| Check | Accepts |
|-|-|
| `:anything` | Any value |
| `:text`, `:int`, `:bool` | A value of that kind |
| `:number` | An integer, or a float that isn't NaN |
| `:not_blank` | Text that isn't all whitespace |
| `:length_between(1, 80)` | Text with that many Unicode code points |
| `:int_between(1, 9)`, `:number_between(0.0, 0.5)` | An integer, or any number, in that range, including its ends |
| `:one_of([:text("red"), :int(1)])` | One of those values, of the same kind |
| `:custom("even", is_even)` | What your `fn is_even(value: Value) -> Bool` accepts. The text completes "must be …" |

A message lists up to ten choices in full. A longer list reads `one of 1,200 choices, starting with "C0", "C1", "C2", "C3", "C4"`. The check still accepts every choice, and the refusal's cause gives the whole list.

`Schema(…)` fails if two shapes share a name, a rule links to a shape that isn't there, or a range in a field rule or a selector is empty. `validate` fails only if two records share an id.

### Custom checks
**A custom check may make any call of this package, except one that makes a schema or runs a shape's checks.** That goes for the functions that it calls, too.

| A check | These calls |
|-|-|
| May not make | `Schema(…)`, `validate`, `validate_parts`, `refusal`, `refusals_of`, `trace`, `explain`, `audit` and `applies_to` |
| May make | All the others: `conforms`, `shapes_of`, `records_of`, a check's `accepts`, `linked_ids`, `rule`, `passed`, building records and shapes, and printing anything |

A call from the first row can stop a release that has to prove this package's claims, most of which would then be defined in terms of themselves. To check a field against other records, validate those first, give the check that report, and have it ask `conforms`, as `is_product` does in test/release_with_risky_checks.sh.

A check may be given any value, even one that another rule for its field refuses. So `.field("n", :int)` doesn't keep text from a later check on `n`. Have it return false for a value that it doesn't expect.

### Loading from rows
Linked data often comes as rows of "from, label, to". Keep the records in a map, and call `add_link`, which changes one in place.

```stet
var records = Map<Text, Record>()
for (id, label, to) in rows {
  if not records.has(id) { records[id] = Record(id) }
  records[id].add_link(label, to)
}

report = schema.validate(records.values())
```
That makes a record for each id that a row starts from. Put in any others yourself, such as those that have only fields, or the links to them won't count.

`add_link` leaves a record just as `link` would return it. But `records[id] = records[id].link(label, to)` copies the whole record for each row, so keep `link` for building a record in one expression.

### Records that come in parts
If your records come from several exports, pass all their *parts* to `validate_parts`. A part is an ordinary record, and may have nothing but its id.

```stet
import local/shapes { Record, Schema, Shape }

fn main() {
  schema = Schema([
    Shape("Team").links("member", at_least: 2, to: "Member"),
    Shape("Member").field("age", :int_between(18, 120)).links("team", at_least: 1, to: "Team"),
  ])

  personnel: List<Record> = [
    Record("di").field("age", :int(30)),
    Record("cy").field("age", :int(41)),
  ]

  var roster = List<Record>()
  for (team, person) in [("blue", "cy"), ("blue", "di")] {
    roster.push(Record(team).link("member", person))
    roster.push(Record(person).link("team", team))
  }

  report = schema.validate_parts(personnel + roster)
  Console.print(report.records_of("Member").join(", "))
}
```
```text
di, cy
```
All the parts with one id make one record, which has the fields and links of them all, and takes the place of its first part. Under each label, its links are in the order they were given, and one that's given again counts once. The answer is an ordinary report on the whole records.

Several parts may give a field the same value. If they give it different values, `validate_parts` fails, since keeping either would hide the other, and let the parts' order change a verdict. Its `FieldConflict` has the `id`, the `field`, and the `earlier` and `later` values, and reads `the parts of "di" give age as both 30 and 7`.

### Reports
| Call | Returns |
|-|-|
| `conforms(id, shape)` | Whether the record has the shape |
| `shapes_of(id)`, `records_of(shape)` | A record's shapes, or a shape's records |
| `refusal(id, shape)` | Why the record lacks the shape, or none if it has it |
| `refusals_of(id)` | The refusals of all the shapes that it lacks |
| `trace(id, shape)` | A refusal, followed by all those that it rests on, each once |
| `explain(id, shape)` | That trace in words |

Each fails on an unknown id or shape. A `Refusal` has the `round` in which the assumption was withdrawn, and its `causes`. Each is a `:missing_field`, a `:bad_field` with its value, or a `:shortage`, which sorts the links into those that remained, those that were refused in earlier rounds, and those that dangle.

A cause about a field has a `SharedRule`, whose `rule()` lends the whole `FieldRule`. So after `cause is :bad_field(broken, value)`, the check is `broken.rule().check`.

### Messages
A message puts ids and text values in quotes, so that each reads back exactly as a JSON string. It escapes control characters, all whitespace but the plain space, and each character that Unicode calls default ignorable. So a cell that begins with a byte order mark reads `x is "\ufeffred", but must be "red"`.

A name or a label is quoted only if it has one of those characters or a double quote, begins or ends with a space, or is empty. A custom check's description is never quoted, but those characters are escaped in it too.

Other characters stay as they are, so two texts may still look alike. A Latin `a` can pass for a Cyrillic one, `é` may be one character or two, and a font may draw a symbol such as the empty Braille pattern as a blank.

### Audits
A report judges every record against every shape, so most of its refusals only say that a person isn't a team. To ask whether your data is valid, say whom each shape applies to, and call `audit`.

```stet
import local/shapes { Record, Schema, Shape }

fn person(id: Str, age: Int) -> Record {
  Record(id).field("kind", :text("person")).field("age", :int(age)).link("team", "blue")
}

fn main() -> u8 {
  schema = Schema([
    Shape("Team")
      .applies_where("kind", :one_of([:text("team")]))
      .every_link("member", to: "Member"),
    Shape("Member")
      .applies_where("kind", :one_of([:text("person")]))
      .field("age", :int_between(18, 120))
      .links("team", at_least: 1, to: "Team"),
  ])

  report = schema.validate([
    Record("blue").field("kind", :text("team")).link("member", "cy").link("member", "di"),
    person("cy", 41),
    person("di", 7),
    Record("ed").field("kind", :text("persn")),
  ])

  audit = report.audit()
  Console.print("{audit}")
  if audit.passed() { 0 } else { 1 }
}
```
```text
failed: 1 problem, 2 knock-ons, 1 stray
"di" is refused as Member:
  age is 7, but must be an integer from 18 to 120
no shape applies to "ed"
```
Each `applies_where` adds a *selector*. A shape applies to a record if, for any of its selectors, the record has that field and the check accepts it, which `shape.applies_to(record)` tells you. A shape with no selector applies to nothing, but rules may still link to it. Selectors never change a verdict or an explanation.

A *failure* is a record's refusal as a shape that applies to it. A refusal is *inherited* if each of its causes is a shortage that would be met by counting, beside the links that remained, each refused link whose own refusal is a failure or is inherited.

| An `Audit` has | Which is |
|-|-|
| `passed()` | Whether there's no failure and no stray |
| `problems` | The failures that aren't inherited. Mend these, and audit again |
| `knock_ons` | The failures that are inherited. The words only count them |
| `cited` | The refusals that aren't failures, and that a shortage of a problem or of another cited refusal names. The words put them last, under `cited:` |
| `strays` | The ids of the records that no shape applies to |
| `record_count` | How many records there are. An audit that passes reads `passed: 4 records` |

Each refusal is just as the report gives it. Each list has an entry once, in the records' order and then the schema's.

### Cost
Time and memory grow in step with the number of records times the size of the schema, plus the links that those rules count. The length of a chain doesn't matter. In test/large.stet, a ring of a million records is validated in under a second. A million records with five links each take about 5 seconds against twenty shapes, in 2 GB that includes the records.

An audit's cost grows in the same way, however many problems cite one refusal. A broken ring of a million records is validated, audited and put into words in about 2 seconds.

Joining takes time and memory in step with the size of the parts, however many belong to one record. A million parts, half of them one team's, are joined, validated and audited in about a second.

On average, `add_link` takes the same time however many links and fields the record has. A million links load into one record in under a second.

A refusal is worked out each time it's asked for, which runs its shape's checks again. Beyond that, it costs no more when they hold more, such as 40,000 choices or a whole catalog. Each call of `validate` or `validate_parts` copies the schema once, with all that it holds, so give it many records at a time. The report and its refusals share that copy, which lasts as long as any of them does. For that reason a report can't be a `const`, though shapes and schemas can.

A refusal also costs as much as the links that it lists, or looks at to settle a rule.
- A rule that was broken lists all the links under its label.
- A `links` rule that was met looks at them in order, until it has its minimum. So that's quick, unless many links that dangle or were refused earlier come first.
- An `every_link` rule looks at all of them, even if it was met.

A trace or an explanation costs as much as the refusals in it. If the first example's team has a blank title and 80,000 members, explaining every member takes under a second in all. But where a team's refusal does look at all its links, as under `every_link`, so does each member's trace. Then ask for each member's `refusal`, or call `audit`.

## What's proved
These hold for all records and shapes, in every call that returns. The claims are at the top of each function and in laws.stet, in terms that meaning.stet defines.

**What you give it**
- Each method that builds a record or a shape does just what it says. So `optional_field` makes an optional rule, and a second rule for a field is kept beside the first.
- `add_link` leaves a record exactly as `link` would return it, so any mix of the two makes the same record.
- Each check accepts just the values that the table of checks says. But which text `:not_blank` accepts, and which integers `:number_between` accepts, are only tested, and the rules below take those answers as given.
- `Schema(…)` fails exactly when two shapes share a name, a rule links to an unknown shape, or a range is empty. `validate` fails exactly when an id is repeated. Each error names a mistake that's really there. When they succeed, they keep all that they were given, in order.

**Verdicts**
- A record that is given a shape passes its field rules, and has enough links to records that were given the shapes it asks for. Under an `every_link` rule, each of its links is to a record that exists and was given that shape.
- Any group of records that would meet their shapes given each other is accepted. So a sound cycle conforms.
- The order of records, fields, links, shapes and rules never changes a verdict, and nor do selectors.
- `conforms`, `shapes_of` and `records_of` give exactly those verdicts, and never panic. Shapes are listed in the schema's order, and records in the order they were given.

**Parts**
- `validate_parts` makes one record for each id, in the place of its first part. It has just the fields and links that its parts give, with each link once, in its first place.
- It fails exactly when two parts of a record give a field different values, even 30 and 30.0. Its error names such a record, field and values.
- However you split your records into parts, those don't conflict, and they get the verdicts that the records would get whole.
- The parts' order changes neither a verdict nor whether they conflict.
- Where no id is repeated, `validate` and `validate_parts` both succeed, and make the same report.

**Refusals**
- `refusal` returns one exactly when the record lacks the shape, and `refusals_of` has one for each shape that it lacks, in the schema's order.
- A refusal has at least one cause, and each is a rule of that shape which the record really breaks. It lists every rule that was broken in its round, with fields first. A rule that broke only in a later round is left out.
- A refusal blames only records that were refused in earlier rounds, so blame never goes in a circle. One that blames no one has a *root cause*: a missing or bad field, too few links to records that exist, or a link to no record under `every_link`.
- `trace` is empty exactly when the record has the shape. Otherwise it begins with the refusal that was asked for, and goes on with just those that it rests on. Each comes once, after all that blame it, and the last has a root cause.
- However long it gets, `explain` has the message of every refusal in the trace. A refusal's message has that of each of its causes, and a shortage's names every refused link and every link to no record.

**Audits**
- An audit passes exactly when every record has a shape that applies to it, and conforms to each one that does.
- No failure is hidden: each is a problem, or is a knock-on whose trace reaches a problem.
- `problems`, `knock_ons`, `cited` and `strays` hold just what the audit's table says, each entry once and in order. Each refusal has the round and the causes that `refusal` gives.
- An audit that fails prints the message of every problem, stray and cited refusal. Their order is only tested, and so is the first line, with its `passed` or `failed` and its counts.

**Every report**
- A question fails exactly when its id or shape is unknown, and its error names the one that's unknown.
- `validate`, `validate_parts`, `trace`, `explain` and `audit` always come to an end, however long the chains and cycles are.

### Where the proofs stop
- They take a custom check's answer as given. One that panics or never returns does the same to `validate` and `validate_parts`, and to the calls that work out refusals. In a selector, it does so only to `audit` and `applies_to`.
- They say which messages are printed, but not how each is worded. So it's only tested that a message shows the right id, field and value.
- Your release doesn't prove them again, unless it has something of your own to prove in a function that calls this package, such as a claim. Then it does, with your custom checks, which takes about a minute. You needn't trust the package either way, and `stet prove deps` proves them all in your project.
- Only `conforms`, `shapes_of` and `records_of` are proved never to panic. Elsewhere a few indexes, lookups and sums are checked at run time, and would panic on a bug in the package. So a program that imports it can say `must only panic explicitly`, but not `must not panic`.
- They rely on what Stet's own libraries claim, and on its model of maps, and don't cover running out of memory.

## What's only tested
- Which text `:not_blank` accepts, and which integers `:number_between` accepts. Each is compared with a plain version.
- The words of `explain` and of other messages, and that no id, text value, name or description can add a line to one. Generated ids and names, and every Unicode character, are read back from their quotes. Which characters are escaped is compared with Unicode's lists.
- The order of an explanation's lines and ids, and how a long list of choices is shortened. Explanations with 1,200 causes, links or choices are compared word for word.
- That a refusal comes in the first round that could make it, and that the order of records, links, shapes and rules doesn't change what an explanation says. Both are tested on generated records, where a plain model also checks the verdicts and replays each trace.
- That selectors never change an explanation. That's tested on generated records too, where a plain model also checks each audit.
- Which conflict is named when the parts have several, and which of its values is the earlier. Generated records are also split into parts, and their answers compared with those of a join by hand.
- That a program which imports this can be released. test/release_without_claims.sh shows that one with no claims has none of the package's to prove. slow/checks.sh releases ordinary checks afresh, one at a time, with and without a claim. The other shell scripts in test/ release checks that may panic, loop and recurse, and the examples above.
- Speed. test/large.stet runs a million records through the slowest layouts for validating and auditing, joins a million parts, and adds a million links to one record. test/costs.stet compares the cost of refusals whose checks hold little and much, and whose records have few links and many.
