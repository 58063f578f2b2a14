#!/bin/sh
# Releases a program for each of several ordinary custom checks. They go one at a time, since a
# release can pass with them all and fail with one. Run this from the package's folder.
. test/support/releases.sh

# Releases the program as it is, and then with a claim of its own.
release_both_ways() {
  release_and_expect "$1"
  cp src/main.stet "$folder/plain"
  add_claim
  release_and_expect "$1"
  mv "$folder/plain" src/main.stet
}

write_program is_ok <<'END'
import local/shapes { Record, Schema, Shape, Value }

fn is_ok(value: Value) -> Bool { value is :int(number) and number * number < 10 }
END
release_both_ways "$refused"

write_program 'is_ok(_, 5)' <<'END'
import local/shapes { Record, Schema, Shape, Value }

fn is_ok(value: Value, step: Int) -> Bool { value is :int(number) and number % step == 0 }
END
release_both_ways "$refused"

write_program is_ok <<'END'
import url
import local/shapes { Record, Schema, Shape, Value }

fn is_ok(value: Value) -> Bool {
  :text(text) = value else return false
  url.parse(text) is not none
}
END
release_both_ways "$accepted"  # "nut" is a relative URL.

# The same program, without its audit.
grep -v 'audit()' src/main.stet > "$folder/edited"
mv "$folder/edited" src/main.stet
release_both_ways '"a" conforms to Order'

write_program is_ok <<'END'
import json
import local/shapes { Record, Schema, Shape, Value }

fn is_ok(value: Value) -> Bool {
  :text(text) = value else return false
  _ = json.parse(text) catch _ { return false }
  true
}
END
release_both_ways "$refused"

write_program is_ok <<'END'
import unicode
import local/shapes { Record, Schema, Shape, Value }

fn is_ok(value: Value) -> Bool {
  :text(text) = value else return false
  unicode.lower(text) == text and unicode.grapheme_count(text) <= 20
}
END
release_both_ways "$accepted"

write_program is_ok <<'END'
import local/shapes { Record, Schema, Shape, Value }

fn is_ok(value: Value) -> Bool {
  :text(text) = value else panic("an item is text")
  text.size < 10
}
END
release_both_ways "$accepted"

write_program 'is_ok(_, :text)' <<'END'
import local/shapes { Check, Record, Schema, Shape, Value }

fn is_ok(value: Value, check: Check) -> Bool { not check.accepts(value) }
END
release_both_ways "$refused"

write_catalog_program 'catalog.conforms(id, "Product") catch _ { false }'
release_both_ways "$refused"

# This check makes every call that README.md allows one to.
write_program 'is_ok(_, known_catalog(), known_catalog().audit())' <<'END'
import local/shapes { Audit, Record, Report, Schema, Shape, Value }

fn known_catalog() -> Report {
  product = Shape("Product").applies_where("name", :anything).field("name", :not_blank)
  Schema([product]).validate([Record("nut").field("name", :text(""))])
}

fn is_ok(value: Value, catalog: Report, audit: Audit) -> Bool {
  :text(id) = value else return false
  var record = Record(id).field("n", value).link("to", id)
  record.add_link("to", "{value} {audit}")
  shape = Shape(id)
    .field("n", :int)
    .optional_field("m", :int)
    .links("to", at_least: record.linked_ids("to").size, to: id)
    .every_link("to", to: id)
    .applies_where("n", :anything)
  is_name = audit.problems is [problem]
    and problem.causes is [:bad_field(broken, _)]
    and broken.rule().check.accepts(value)
  is_known = (
    catalog.conforms(id, "Product")
      or catalog.records_of("Product").has(id)
      or catalog.shapes_of(id) == [shape.name]
  ) catch error { "{error}".is_empty() }
  is_name and (is_known or audit.passed())
}
END
release_both_ways "$refused"
