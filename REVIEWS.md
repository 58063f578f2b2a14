# Reviews

## 2027-01-08, at fe75f43
Three bugs, all with custom checks. No wrong verdict, explanation or audit was found.

### What was tried
- 20,000 random schemas, with records split into shuffled and repeated parts, against a separate model written from the tickets. Every audit matched word for word, and every explanation had the same lines.
- The edges of the checks: the largest integers against float bounds, NaN, infinities, both zeros and Unicode's blanks. Also empty ids, names and schemas, an id that imitates an audit's line, the largest minimum, and parts that conflict.
- Up to a million parts, for one record, a thousand, or one each. The time grew in step, and test/large.stet met README.md's figures.
- Releasing some twenty small programs that import the package.

### Bugs
**1. A program that checks a field as README.md advises, and calls `audit`, can't be released.** Make a project with `stet new DIR tool empty`, add the package, and run `stet release` with this src/main.stet.
```stet
import local/shapes { Record, Report, Schema, Shape, Value }

fn is_product(value: Value, catalog: Report) -> Bool {
  :text(id) = value else return false
  catalog.conforms(id, "Product") catch _ { false }
}

fn main() {
  catalog = Schema([Shape("Product")]).validate([Record("bolt")])
  shape = Shape("Order")
    .applies_where("item", :anything)
    .field("item", :custom("a product", is_product(_, catalog)))
  report = Schema([shape]).validate([Record("a").field("item", :text("nut"))])
  Console.print("{report.audit()}")
}
```
- Right: it's released. README.md says to "give the check that report, as `is_product` does in test/importer.sh", and this is that function.
- Seen, after about a minute: `release: FAILED: the claim at deps/local.shapes/audits.stet:154 isn't proved.` It's the same with `validate_parts`, with a `Frozen<Report>`, and with a check that only asks `catalog.records.has(id)`.
- It's released with `explain` in place of `audit`. So is an audit whose check holds a `Set<Text>`, and so is test/importer.sh, which has five more checks. `stet build` works too.

**2. With that same check, each bad record costs as much as the whole catalog.** Take the program above. Let the catalog be "p0" to "p99999", each with a name such as "Product 7", and let Product ask for a name that isn't blank. Validate 100,000 orders, a few of which name no product. Build it with `stet build`.

| Bad orders | Call | Its time | Peak memory |
|-|-|-|-|
| 0 | `audit` | 0.01 s | 0.1 GB |
| 100 | `audit` | 1.1 s | 3.2 GB |
| 300 | `audit` | 5.9 s | 9.4 GB |
| 5,000 | `explain` for each | 35 s | 0.1 GB |

- Right: about 0.1 GB and well under a second in each row, since a problem is two short lines. The audit's ticket says that its "time and memory grow as validation's do", and validation takes 0.04 s here.
- Seen: 31 MB for each problem. At that rate an audit with 1% of the orders bad would need 31 GB, which wasn't run. With just 10,000 products, 2,000 bad orders took 6.5 GB. README.md says that each cause copies its rule, but warns only of lists of choices.
- With a `Frozen<Report>`, 5,000 bad orders take 0.09 s and 0.09 GB in all. README.md doesn't mention that.

**3. A custom check that calls `refusal`, `trace` or `applies_to` stops the release too.** In bug 1's program, print `report.explain("a", "Order")` in place of the audit, and make the check's last line `(catalog.refusal(id, "Product") is none) catch _ { false }`.
- Right: it's released. README.md and NOTES.md rule out only `validate`, `validate_parts` and `audit`.
- Seen: `release: FAILED: 2 claims aren't proved (deps/local.shapes/refusals.stet:26, deps/local.shapes/refusals.stet:51).` In a program that also audits, a check that calls `trace` fails 5 claims, and one that calls `applies_to` fails schema.stet:100.

### For the owner to decide
README.md or NOTES.md allows each of these, but they could hurt.
- **One conflict between parts leaves no report at all,** even in a field that no shape mentions, and even for 30 against 30.0. Only the first is named, so exports that disagree in 500 places take 500 runs to mend. This bears on the open question in NOTES.md.
- **A long `:one_of` is costly.** With 40,000 choices, as for postal codes, an audit of 2,000 problems took 3.2 GB, and validating a million sound records took 24 s.
- **A custom check that panics can pass `validate`, and then end the program in `audit`.** With `.field("n", :int).field("n", :custom("positive", f))` and a text in n, only the audit gives that text to f. A user may well think that the first rule protects the second.
