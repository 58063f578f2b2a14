# shapes
This Stet package checks whether linked records are valid, and tells you what to mend when they aren't. You describe each kind of record as a *shape*, with checks on its fields and rules for the shapes that it must link to.

The links may go in cycles. Say that a team needs two valid members, and each member needs a valid team, so neither can be checked first. The package assumes that every record has every shape, and then withdraws that assumption in *rounds* wherever it fails, until nothing changes. A sound cycle survives, and a bad field brings down just what depended on it.

## Validating your records
Add the package to your project with `stet add PATH/TO/THIS/FOLDER local/shapes`. Then make a schema of your shapes, validate your records with it, and print the report's audit.

```stet
import local/shapes { Record, Schema, Shape }

fn person(id: Str, age: Int) -> Record {
  Record(id).field("kind", :text("person")).field("age", :int(age)).link("team", "blue")
}

fn main() -> u8 {
  schema = Schema([
    Shape("Team")
      .applies_where("kind", :one_of([:text("team")]))
      .links("member", at_least: 2, to: "Member")
      .every_link("member", to: "Member"),
    Shape("Member")
      .applies_where("kind", :one_of([:text("person")]))
      .field("age", :int_between(18, 120))
      .links("team", at_least: 1, to: "Team"),
  ])

  report = schema.validate([
    Record("blue").field("kind", :text("team")).link("member", "cy").link("member", "di"),
    person("cy", 41),
    person("di", 7),
    Record("ed").field("kind", :text("persn")),
  ])

  audit = report.audit()
  Console.print("{audit}")
  if audit.passed() { 0 } else { 1 }
}
```
```text
failed: 1 problem, 2 knock-ons, 1 stray
"di" is refused as Member:
  age is 7, but must be an integer from 18 to 120
no shape applies to "ed"
```
Di's age is the one *problem* to mend. It brings down the team, and the team brings down Cy, but those two *knock-ons* are only counted. Ed is a *stray*, since no shape applies to a misspelled kind. Make Di 27 and leave Ed out, and the audit reads `passed: 3 records`.

Audit again after you mend your records, since mending one problem can bring another to light.

### What an audit holds
Each `applies_where` adds a *selector* to a shape. The shape applies to a record if, for any of its selectors, the record has that field and the check accepts it. You can ask that with `shape.applies_to(record)`. A shape with no selector applies to nothing, but rules may still link to it.

A *failure* is a record's refusal as a shape that applies to it. A refusal is *inherited* if each of its causes is a shortage of links that would be met by counting, beside the links that remained, each refused link whose own refusal is a failure or is inherited.

| An `Audit` has | Which is |
|-|-|
| `passed()` | Whether there's no failure and no stray |
| `problems` | The failures that aren't inherited |
| `knock_ons` | The failures that are inherited |
| `cited` | The refusals that aren't failures, and that a shortage of a problem or of another cited refusal lists as refused. They're printed last, under `cited:` |
| `strays` | The ids of the records that no shape applies to |
| `record_count` | How many records there are |

Each refusal is just as the report gives it. Each list has an entry once, in the records' order and then the schema's.

### Asking about one record
A report judges every record against every shape, whatever the selectors say. So most of its refusals only say that a person isn't a team. To keep a shape to one kind of record, give it a check on a field such as `kind`.

| Call | Returns |
|-|-|
| `conforms(id, shape)` | Whether the record has the shape |
| `shapes_of(id)`, `records_of(shape)` | A record's shapes in the schema's order, or a shape's records in the order they were given |
| `refusal(id, shape)` | Why the record lacks the shape, or none if it has it |
| `refusals_of(id)` | The refusals of all the shapes that it lacks, in the schema's order |
| `trace(id, shape)` | A refusal, followed by all those that it rests on, each once |
| `explain(id, shape)` | That trace in words |

Each call fails on an unknown id or shape. In the example above, `report.explain("cy", "Member")` follows Cy's refusal back to Di's age.
```text
"cy" is refused as Member:
  team needs 1 link to Team, but has none; refused: "blue"
"blue" is refused as Team:
  member needs 2 links to Member, but has at most 1; refused: "di"
  member needs every link to be to Member; refused: "di"
"di" is refused as Member:
  age is 7, but must be an integer from 18 to 120
```
A `Refusal` has the `round` in which the assumption was withdrawn, and its `causes`. Those are all the rules that were broken in that round, with the fields first. A rule that broke only later is left out, since this very refusal may have broken it.

Each cause is a `:missing_field`, a `:bad_field` with its value, or a `:shortage`. After `cause is :bad_field(broken, value)`, `broken.rule()` lends the whole `FieldRule`, with its `check`. A shortage sorts the links into those that remained, those that were refused in earlier rounds, and those to no record. For `every_link`, its rule has `is_for_every_link` set and an `at_least` of 0.

demo/main.stet asks more of these questions. Run it with `stet run demo/main.stet`.

## Records and shapes
A record has an id, fields, and labeled links to other ids. A field holds `:text(…)`, `:int(…)`, `:float(…)` or `:bool(…)`.

A shape has any number of rules, and ignores the fields and links that they don't mention.
- `field("age", check)` asks for a field that passes the check, and `optional_field` lets the field be absent. Two rules for one field both apply.
- `links("member", at_least: 2, to: "Member")` counts the different records, under one label, that have the shape it names. Links to other records, or to ids that no record has, are allowed and don't count.
- `every_link("member", to: "Member")` asks that every link under the label is to a record with that shape. Having no such links meets it, and a link to no record breaks it.

| Check | Accepts |
|-|-|
| `:anything` | Any value |
| `:text`, `:int`, `:bool` | A value of that kind |
| `:number` | An integer, or a float that isn't NaN |
| `:not_blank` | Text that isn't all whitespace |
| `:length_between(1, 80)` | Text with that many Unicode code points |
| `:int_between(1, 9)`, `:number_between(0.0, 0.5)` | An integer, or any number, in that range, including its ends |
| `:one_of([:text("red"), :int(1)])` | One of those values, of the same kind |
| `:custom("even", is_even)` | What your `fn is_even(value: Value) -> Bool` accepts. The text completes "must be …" |

`Schema(…)` fails if two shapes share a name, a rule links to a shape that isn't there, or a range in a field rule or a selector is empty. `validate` fails only if two records share an id.

### Custom checks
**A custom check may make any call of this package, except one that makes a schema or runs a shape's checks.** That goes for the functions that it calls, too.

| A check | These calls |
|-|-|
| May not make | `Schema(…)`, `validate`, `validate_parts`, `refusal`, `refusals_of`, `trace`, `explain`, `audit` and `applies_to` |
| May make | All the others: `conforms`, `shapes_of`, `records_of`, a check's `accepts`, `linked_ids`, `rule`, `passed`, building records and shapes, and printing anything |

A call from the first row can stop a release that has to prove this package's claims, most of which would then be defined in terms of themselves.

A check may be given any value, even one that another rule for its field refuses. So `.field("n", :int)` doesn't keep text from a later check on `n`. Have it return false for a value that it doesn't expect. A check that panics or never returns does the same to the call that ran it. Only `audit` and `applies_to` run a selector's check.

### Checking against a catalog
To check a field against other records, validate those first. Then give your check that report, and have it ask `conforms`.

```stet
import local/shapes { Record, Report, Schema, Shape, Value }

fn is_product(value: Value, catalog: Report) -> Bool {
  :text(id) = value else return false
  catalog.conforms(id, "Product") catch _ { false }  // It fails on an id that isn't in the catalog.
}

fn main() {
  products = Schema([Shape("Product").field("name", :not_blank)])
  catalog = products.validate([Record("bolt").field("name", :text("Hex bolt"))])

  orders = Schema([
    Shape("Order")
      .applies_where("item", :anything)
      .field("item", :custom("a product", is_product(_, catalog))),
  ])

  report = orders.validate([
    Record("first").field("item", :text("bolt")),
    Record("second").field("item", :text("nut")),
  ])

  Console.print("{report.audit()}")
}
```
```text
failed: 1 problem, 0 knock-ons, 0 strays
"second" is refused as Order:
  item is "nut", but must be a product
```

### Loading from rows
Linked data often comes as rows of "from, label, to". Keep the records in a map, and call `add_link`, which changes one in place.

```stet
var records = Map<Text, Record>()
for (id, label, to) in rows {
  if not records.has(id) { records[id] = Record(id) }
  records[id].add_link(label, to)
}

report = schema.validate(records.values())
```
That makes a record for each id that a row starts from. Put in any others yourself, such as those that have only fields, or the links to them won't count.

`add_link` leaves a record just as `link` would return it. But `records[id] = records[id].link(label, to)` copies the whole record for each row, so keep `link` for building a record in one expression.

### Records that come in parts
If your records come from several exports, pass all their *parts* to `validate_parts`. A part is an ordinary record, and may have nothing but its id.

```stet
import local/shapes { Record, Schema, Shape }

fn main() {
  schema = Schema([
    Shape("Team").links("member", at_least: 2, to: "Member"),
    Shape("Member").field("age", :int_between(18, 120)).links("team", at_least: 1, to: "Team"),
  ])

  personnel: List<Record> = [
    Record("di").field("age", :int(30)),
    Record("cy").field("age", :int(41)),
  ]

  var roster = List<Record>()
  for (team, person) in [("blue", "cy"), ("blue", "di")] {
    roster.push(Record(team).link("member", person))
    roster.push(Record(person).link("team", team))
  }

  report = schema.validate_parts(personnel + roster)
  Console.print(report.records_of("Member").join(", "))
}
```
```text
di, cy
```
All the parts with one id make one record, which has the fields and links of them all, and takes the place of its first part. Under each label, its links are in the order they were given, and one that's given again counts once. The answer is an ordinary report on the whole records.

Several parts may give a field the same value. If they give it different values, even 30 and 30.0, `validate_parts` fails, since keeping either would hide the other, and let the parts' order change a verdict. Its `FieldConflict` has the `id`, the `field`, and the `earlier` and `later` values, and reads `the parts of "di" give age as both 30 and 7`.

## Messages
A message puts ids and text values in quotes, so that each reads back exactly as a JSON string. It escapes control characters, all whitespace but the plain space, and each character that Unicode calls default ignorable. So a cell that begins with a byte order mark reads `x is "\ufeffred", but must be "red"`.

A name or a label is quoted only if it has one of those characters or a double quote, begins or ends with a space, or is empty. A custom check's description is never quoted, but those characters are escaped in it too.

Other characters stay as they are, so two texts may still look alike. A Latin `a` can pass for a Cyrillic one, `é` may be one character or two, and a font may draw a symbol such as the empty Braille pattern as a blank.

A message lists up to ten choices in full. A longer list shows its first five, as in `one of 1,200 choices, starting with "C0", "C1", "C2", "C3", "C4"`. The refusal's cause still gives the whole list.

## Costs
Time and memory grow in step with the number of records times the size of the schema, plus the links that those rules count. The length of a chain doesn't matter. An audit grows in the same way, however many problems cite one refusal. Joining grows in step with the size of the parts, however many belong to one record. On average, `add_link` takes the same time however many links and fields the record has.

A `:one_of` takes time in step with its choices, so 100,000 sound records against 40,000 choices take about 3 seconds.

| The job | Its time |
|-|-|
| Validating a ring of a million records | Under a second |
| Validating a million records, with five links each, against twenty shapes | About 5 seconds, in 2 GB that includes the records |
| Validating, auditing and printing a broken ring of a million records | About 2 seconds |
| Joining, validating and auditing a million parts, half of them one team's | About a second |
| Adding a million links to one record | Under a second |
| Explaining all 80,000 members of a team that has a bad field and a `links` rule | Under a second |

Each call of `validate` or `validate_parts` copies the schema once, with all that it holds, so give it many records at a time. The report and its refusals share that copy, which lasts as long as any of them does. For that reason a report can't be a `const`, though shapes and schemas can.

A refusal is worked out each time it's asked for, which runs its shape's checks again. Beyond that, it costs no more when they hold more, such as 40,000 choices or a whole catalog. It does cost as much as the links that it lists, or looks at to settle a rule.
- A rule that was broken lists all the links under its label.
- A `links` rule that was met looks at them in order, until it has its minimum. So that's quick, unless many links to no record or to refused ones come first.
- An `every_link` rule looks at all of them, even if it was met.

A trace or an explanation costs as much as the refusals in it. So where a large team's refusal looks at all its links, each member's trace does too. Then ask for each member's `refusal`, or call `audit`.

## What's proved
These hold for all records and shapes, in every call that returns. The claims are at the top of each function and in laws.stet, in terms that meaning.stet defines.

- **Building.** The methods that build records and shapes do just what they say, and `add_link` makes the same record as `link`. Each check accepts just what its table says, apart from the two cases that are only tested.
- **Errors.** `Schema(…)`, `validate`, `validate_parts` and a report's questions fail exactly when this page says that they do, and each error names a mistake that's really there.
- **Verdicts.** A record that is given a shape meets all its rules, counting only links to records that were given the shapes it asks for. Any group of records that would meet their shapes given each other is accepted, so a sound cycle conforms. `conforms`, `shapes_of` and `records_of` give just those verdicts, and never panic.
- **Order.** No verdict depends on selectors, or on the order of records, parts, fields, links, shapes or rules.
- **Parts.** Parts are joined as this page says. However you split your records, they get the verdicts that they would get whole. Where no id is repeated, `validate` and `validate_parts` make the same report.
- **Refusals.** A record has a refusal for just the shapes that it lacks. A refusal lists just the rules that were broken in its round, and there's at least one. It blames only records that were refused in earlier rounds, so blame never goes in a circle.
- **Traces.** A trace has the refusal that was asked for, and then just those that it rests on, each once and after all that blame it. The last has a missing or bad field, too few links to records that exist, or a link to no record under `every_link`. `explain` leaves out no refusal, no cause, and no link that's refused or is to no record.
- **Audits.** An audit passes exactly when every record has a shape that applies to it, and conforms to each one that does. Its lists hold just what its table says, in order. Each failure is a problem, or is a knock-on whose trace reaches a problem. An audit that fails prints every problem, stray and cited refusal.
- **Finishing.** `validate`, `validate_parts`, `trace`, `explain` and `audit` come to an end, however long the chains and cycles are, so long as your custom checks do.

The proofs take the answers of your custom checks as given. They rely on what Stet's own libraries claim and on its model of maps, and don't cover running out of memory. Outside `conforms`, `shapes_of` and `records_of`, a few indexes, lookups and sums are checked at run time, and would panic on a bug in the package. So your program can say `must only panic explicitly`, but not `must not panic`.

Your release doesn't prove these claims again, unless it has something of its own to prove in a function that calls this package, such as a claim. Then it does, with your custom checks, which takes about a minute. You needn't trust the package either way, and `stet prove deps` proves them all in your project.

## What's only tested
- Tests compare which text `:not_blank` accepts, and which integers `:number_between` accepts, with plain versions. The proofs take those answers as given.
- The wording of every message is only tested. That includes whether it shows the right id, field and value, the order of its lines, an audit's first line, and how characters are escaped and choices are shortened.
- Tests on generated records show that a refusal comes in the first round that could make it, and that neither selectors nor the order of your input change what an explanation says. Plain models check the verdicts, traces, joins and audits there too.
- Which mistake an error names, when there are several, is only tested. So is which value of a conflict is the earlier.
- Scripts show that a program which imports this package can be released. Those in test/ release the three programs on this page, and checks that may panic, loop or recurse. slow/checks.sh releases ordinary checks one at a time, with and without a claim.
- Speed is only measured. test/large.stet runs a million records through the slowest layouts, and test/costs.stet measures what refusals cost.
