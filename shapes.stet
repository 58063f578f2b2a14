// Validates records that link to one another, even in cycles, against shapes with field checks and
// rules for links to other shapes.
//
// Make a Schema from Shapes, and pass Records to its `validate`. The Report that it returns has
// each record's shapes, and explains each refusal. Give the shapes selectors, and the report's
// `audit` says whether the records are valid, and what to mend. README.md has an example.
// If a record may come in several parts, call `validate_parts` in place of `validate`.

pub module

import json
import unicode
import ./withdrawal { Need }

part values
part records
part checks
part schema
part candidates
part report
part parts
part refusals
part traces
part audits
part quoting
part meaning
part laws
part proofs/report
part proofs/parts
part proofs/traces
part proofs/audits
part proofs/laws
