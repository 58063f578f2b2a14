# Reviews
Bugs 1 to 5 have since been dealt with, and so have the hidden characters. README.md says what holds today.

## 2027-01-08, at fe75f43
Three bugs, all with custom checks. No wrong verdict, explanation or audit was found.

### What was tried
- 20,000 random schemas, with records split into shuffled and repeated parts, against a separate model written from the tickets. Every audit matched word for word, and every explanation had the same lines.
- The edges of the checks: the largest integers against float bounds, NaN, infinities, both zeros and Unicode's blanks. Also empty ids, names and schemas, an id that imitates an audit's line, the largest minimum, and parts that conflict.
- Up to a million parts, for one record, a thousand, or one each. The time grew in step, and test/large.stet met README.md's figures.
- Releasing some twenty small programs that import the package.

### Bugs
**1. A program that checks a field as README.md advises, and calls `audit`, can't be released.** Make a project with `stet new DIR tool empty`, add the package, and run `stet release` with this src/main.stet.
```stet
import local/shapes { Record, Report, Schema, Shape, Value }

fn is_product(value: Value, catalog: Report) -> Bool {
  :text(id) = value else return false
  catalog.conforms(id, "Product") catch _ { false }
}

fn main() {
  catalog = Schema([Shape("Product")]).validate([Record("bolt")])
  shape = Shape("Order")
    .applies_where("item", :anything)
    .field("item", :custom("a product", is_product(_, catalog)))
  report = Schema([shape]).validate([Record("a").field("item", :text("nut"))])
  Console.print("{report.audit()}")
}
```
- Right: it's released. README.md says to "give the check that report, as `is_product` does in test/importer.sh", and this is that function.
- Seen, after about a minute: `release: FAILED: the claim at deps/local.shapes/audits.stet:154 isn't proved.` It's the same with `validate_parts`, with a `Frozen<Report>`, and with a check that only asks `catalog.records.has(id)`.
- It's released with `explain` in place of `audit`. So is an audit whose check holds a `Set<Text>`, and so is test/importer.sh, which has five more checks. `stet build` works too.

**2. With that same check, each bad record costs as much as the whole catalog.** Take the program above. Let the catalog be "p0" to "p99999", each with a name such as "Product 7", and let Product ask for a name that isn't blank. Validate 100,000 orders, a few of which name no product. Build it with `stet build`.

| Bad orders | Call | Its time | Peak memory |
|-|-|-|-|
| 0 | `audit` | 0.01 s | 0.1 GB |
| 100 | `audit` | 1.1 s | 3.2 GB |
| 300 | `audit` | 5.9 s | 9.4 GB |
| 5,000 | `explain` for each | 35 s | 0.1 GB |

- Right: about 0.1 GB and well under a second in each row, since a problem is two short lines. The audit's ticket says that its "time and memory grow as validation's do", and validation takes 0.04 s here.
- Seen: 31 MB for each problem. At that rate an audit with 1% of the orders bad would need 31 GB, which wasn't run. With just 10,000 products, 2,000 bad orders took 6.5 GB. README.md says that each cause copies its rule, but warns only of lists of choices.
- With a `Frozen<Report>`, 5,000 bad orders take 0.09 s and 0.09 GB in all. README.md doesn't mention that.

**3. A custom check that calls `refusal`, `trace` or `applies_to` stops the release too.** In bug 1's program, print `report.explain("a", "Order")` in place of the audit, and make the check's last line `(catalog.refusal(id, "Product") is none) catch _ { false }`.
- Right: it's released. README.md and NOTES.md rule out only `validate`, `validate_parts` and `audit`.
- Seen: `release: FAILED: 2 claims aren't proved (deps/local.shapes/refusals.stet:26, deps/local.shapes/refusals.stet:51).` In a program that also audits, a check that calls `trace` fails 5 claims, and one that calls `applies_to` fails schema.stet:100.

### For the owner to decide
README.md or NOTES.md allows each of these, but they could hurt.
- **One conflict between parts leaves no report at all,** even in a field that no shape mentions, and even for 30 against 30.0. Only the first is named, so exports that disagree in 500 places take 500 runs to mend. This bears on the open question in NOTES.md.
- **A long `:one_of` is costly.** With 40,000 choices, as for postal codes, an audit of 2,000 problems took 3.2 GB, and validating a million sound records took 24 s.
- **A custom check that panics can pass `validate`, and then end the program in `audit`.** With `.field("n", :int).field("n", :custom("positive", f))` and a text in n, only the audit gives that text to f. A user may well think that the first rule protects the second.

## 2027-01-08, second review, at d761165
Two more bugs. The three above are still open, since no code has changed. No wrong verdict was found.

### What was tried
- Releasing programs with one ordinary custom check each, some twenty-five checks in all. Those for dates, UUIDs, decimals, email addresses and check digits were released, and so was a program that says `must only panic explicitly`. The package's own release passes too, with `--no-tests`.
- Asking each question of every record, and layouts that test/large.stet lacks: 200,000 shapes, a shape with 400,000 rules, 2,000 records that each link to all before them, and ids of 400 bytes. All but bug 5 grew in step.
- Messages for huge and tiny floats, and for invisible characters. A JavaScript build printed the same.
- Sharing a schema among 200 tasks, which gave the right audits, and making one without `Schema(…)`, which doesn't compile.

### Bugs
**4. Ordinary custom checks, which never call this package, stop a program's release.** Set up a project as in bug 1, with this src/main.stet, and run `stet release --fresh`.
```stet
import local/shapes { Record, Schema, Shape, Value }

fn is_ok(value: Value) -> Bool {
  value is :int(number) and number * number < 10
}

fn main() {
  shape = Shape("Order").applies_where("item", :anything).field("item", :custom("valid", is_ok))
  report = Schema([shape]).validate([Record("a").field("item", :text("nut"))])
  Console.print(report.explain("a", "Order"))
  Console.print("{report.audit()}")
}
```
- Right: it's released. README.md rules out only checks that call `validate`, `validate_parts` or `audit`, and warns only of those that hold or ask a report.
- Seen: `release: FAILED: the claim at deps/local.shapes/audits.stet:177 isn't proved.`

Each of these fails too, as the program's only check. Those that use `text` begin with `:text(text) = value else return false`, and import the library that they name.

| The check | Claims that aren't proved |
|-|-|
| `url.parse(text) is not none` | refusals.stet:68 |
| `_ = json.parse(text) catch _ { return false }`, and then `true` | audits.stet:83 and 154 |
| `unicode.lower(text) == text and unicode.grapheme_count(text) <= 20` | audits.stet:83 and 154 |
| `text.size < 10`, with `panic("an item is text")` in place of that `return false` | audits.stet:177 |
| `is_multiple(_, 5)`, from test/importer.sh | audits.stet:177 |
| `is_refused_by(_, :text)`, from test/importer.sh, which does call `accepts` | audits.stet:154 |

- The URL check fails even if the program never calls `audit`. One such program was released on a machine that had just released others, and then failed with `--fresh`. So try a fix with `--fresh`.
- test/importer.sh passes with its six checks together, though three of them fail alone: these two, and bug 1's.
- With `is_multiple`, neither a second release nor `stet prove --thorough` helped. `stet build` works, and that program's answers are right.

**5. Explaining each member of one large team takes minutes, though each explanation is four lines.** Take the shapes of README.md's first example. Give "blue" the title "", and a member link to each of "p0" to "p79999". Give each of those the age 30 and a team link to "blue". Build it with `stet build`, and call `explain(id, "Member")` for each member, as a program that tells each person why they were refused would.
```text
"p0" is refused as Member:
  team needs 1 link to Team, but has none; refused: "blue"
"blue" is refused as Team:
  title is "", but must be text that isn't blank
```
- Right: well under a second, since no explanation mentions another member. With 80,000 members, validating takes 0.02 s, `refusal` for every member 0.02 s, and an audit 0.05 s. No custom check or list of choices is involved, and the parts ticket has a team of 500,000.
- Seen: 2.6 s for 10,000 members, 11 s for 20,000, 43 s for 40,000 and 206 s for 80,000. `trace` is as slow.

### For the owner to decide
- **Each call of `validate` costs as much as all that the schema holds, even for one record.** With bug 2's check and catalog, 2,000 sound orders took 11.5 s one at a time, as a server would validate them, and 0.008 s together. With a `:one_of` of 40,000 choices that no record used, 20,000 calls took 4.3 s, against 0.005 s with ten choices.
- **A message can seem to contradict itself.** A value that begins with a byte order mark, as a file's first cell may, reads `x is "red", but must be "red"`, since the mark is printed unescaped. So is a zero-width or no-break space. And a custom check that refuses -0.0 reads `x is 0.0`, though a conflict between parts shows the sign.
