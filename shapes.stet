// Validates records that link to one another, even in cycles, against shapes with field checks and
// minimum counts of links to other shapes.
//
// Make a Schema from Shapes, and pass Records to its `validate`. The Report that it returns has
// each record's shapes, and explains each refusal. demo/main.stet shows all of that.

pub module

import json
import unicode
import ./withdrawal { Need }

part records
part checks
part schema
part report
part refusals
part traces
part quoting
part meaning
part laws
part proofs/report
part proofs/traces
part proofs/laws
