# shapes
A Stet package that validates linked records against shapes, even where the links go in cycles, and traces each refusal to its cause.

Say that a team needs two valid members, and each member needs a valid team. Neither can be checked first. So the package assumes that every record has every shape, and withdraws that assumption wherever it fails, until nothing changes. A sound cycle survives, and a bad field brings down just what depended on it.

## Using it
Add it to your project with `stet add PATH/TO/THIS/FOLDER local/shapes`.

```stet
import local/shapes { Record, Schema, Shape }

fn main() {
  schema = Schema([
    Shape("Team").field("title", :not_blank).links("member", at_least: 2, to: "Member"),
    Shape("Member").field("age", :int_between(18, 120)).links("team", at_least: 1, to: "Team"),
  ])

  report = schema.validate([
    Record("blue").field("title", :text("Blue Jays")).link("member", "cy").link("member", "di"),
    Record("cy").field("age", :int(41)).link("team", "blue"),
    Record("di").field("age", :int(7)).link("team", "blue"),
  ])

  Console.print(report.explain("cy", "Member"))
}
```
```text
"cy" is refused as Member:
  team needs 1 link to Team, but has none; refused: "blue"
"blue" is refused as Team:
  member needs 2 links to Member, but has at most 1; refused: "di"
"di" is refused as Member:
  age is 7, but must be an integer from 18 to 120
```
Make Di 27, and all three conform. demo/main.stet is a longer example, which `stet build demo/main.stet -o tmp/demo && tmp/demo` builds and runs.

### Records and shapes
A record has an id, fields, and labeled links to other ids. A field holds `:text(…)`, `:int(…)`, `:float(…)` or `:bool(…)`.

A shape has any number of rules, made by `field`, `optional_field` and `links`. It ignores the fields and links that it doesn't mention. A link rule counts the different records, under one label, that have the shape it names. Links to other records, or to ids that no record has, are allowed and don't count.

| Check | Accepts |
|-|-|
| `:anything` | Any value |
| `:text`, `:int`, `:bool` | A value of that kind |
| `:number` | An integer, or a float that isn't NaN |
| `:not_blank` | Text that isn't all whitespace |
| `:length_between(1, 80)` | Text with that many Unicode code points |
| `:int_between(1, 9)`, `:number_between(0.0, 0.5)` | An integer, or any number, in that range, including its ends |
| `:one_of([:text("red"), :int(1)])` | One of those values, of the same kind |
| `:custom("even", is_even)` | What your `fn is_even(value: Value) -> Bool` accepts. The text completes "must be …" |

`Schema(…)` fails if two shapes share a name, a rule links to a shape that isn't there, or a range is empty. `validate` fails only if two records share an id.

### Reports
| Call | Returns |
|-|-|
| `conforms(id, shape)` | Whether the record has the shape |
| `shapes_of(id)`, `records_of(shape)` | A record's shapes, or a shape's records |
| `refusal(id, shape)` | Why the record lacks the shape, or none if it has it |
| `refusals_of(id)` | The refusals of all the shapes that it lacks |
| `trace(id, shape)` | A refusal, followed by all those that it rests on, each once |
| `explain(id, shape)` | That trace in words |

Each fails on an unknown id or shape. A `Refusal` has the `round` in which the assumption was withdrawn, and its `causes`. Each is a `:missing_field`, a `:bad_field` with its value, or a `:shortage`, which sorts the links into those that remained, those that were refused in earlier rounds, and those that dangle.

### Cost
Time and memory grow in step with the number of records times the size of the schema, plus the links that those rules count. The length of a chain doesn't matter. In test/large.stet, a ring of a million records is validated in under a second. A million records with five links each take about 5 seconds against twenty shapes, in 2 GB that includes the records.

## What's proved
These hold for all records and shapes, in every call that returns. laws.stet states the laws, in terms that meaning.stet defines.
- A record that is given a shape passes its field rules, and has enough links to records that were given the shapes it asks for.
- Any group of records that would meet their shapes given each other is accepted. So a sound cycle conforms.
- The order of records, fields, links, shapes and rules never changes a verdict.
- `conforms`, `shapes_of` and `records_of` give exactly those verdicts, and `validate` fails exactly when an id is repeated.
- `refusal` returns one exactly when the record lacks the shape. It has at least one cause, and each cause is a rule of that shape which the record really breaks.
- A refusal blames only records that were refused in earlier rounds, so blame never goes in a circle.
- The rounds of withdrawal come to an end.

## What's only tested
- Which values each check accepts. The proofs take a check's answer as given, and a custom check that panics or never returns does the same to `validate`.
- `refusals_of`, `trace`, `explain` and the wording of messages, and that a refusal lists every rule that was broken in its round. On generated records, each trace is replayed step by step against a plain model, which also checks the verdicts.
- The methods that build records and shapes, which schemas are refused, and speed.

Some indexes and lookups are checked at run time, and would panic on a bug in the package.
