// Validates records that link to one another, even in cycles, against shapes with field checks and
// minimum counts of links to other shapes.

pub module

import json
import unicode
import ./withdrawal { Need }

part records, checks, schema, report, refusals, traces, meaning, laws, proofs/report, proofs/laws
