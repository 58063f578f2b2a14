#!/bin/sh
# Releases a program for each of several ordinary custom checks. They go one at a time, since a
# release can pass with them all and fail with one. Run this from the package's folder.
. test/support/releases.sh
. "$package/test/support/orders.sh"

# Releases the check in src/item.stet in a program without claims, and then in one with a claim.
release_both_ways() {
  write_main_without_claims
  release_and_expect "$1"
  write_main_with_a_claim
  release_and_expect "$1"
}

cat > src/item.stet <<'END'
import local/shapes { Check, Value }

pub fn item_check() -> Check { :custom("valid", is_ok) }

fn is_ok(value: Value) -> Bool { value is :int(number) and number * number < 10 }
END
release_both_ways "$refused"

cat > src/item.stet <<'END'
import local/shapes { Check, Value }

pub fn item_check() -> Check { :custom("valid", is_ok(_, 5)) }

fn is_ok(value: Value, step: Int) -> Bool { value is :int(number) and number % step == 0 }
END
release_both_ways "$refused"

cat > src/item.stet <<'END'
import url
import local/shapes { Check, Value }

pub fn item_check() -> Check { :custom("valid", is_ok) }

fn is_ok(value: Value) -> Bool {
  :text(text) = value else return false
  url.parse(text) is not none
}
END
release_both_ways "$accepted"  # "nut" is a relative URL.

# The same check, in programs that never audit.
cat > src/main.stet <<'END'
import local/shapes { Record, Schema, Shape }
import ./item { item_check }

fn main() {
  shape = Shape("Order").applies_where("item", :anything).field("item", item_check())
  report = Schema([shape]).validate([Record("a").field("item", :text("nut"))])
  Console.print(report.explain("a", "Order"))
}
END
release_and_expect '"a" conforms to Order'

cat > src/main.stet <<'END'
import local/shapes { Record, Schema, Shape }
import ./item { item_check }

fn main() -> u8 {
  claim if succeeds { result <= 1 }

  shape = Shape("Order").applies_where("item", :anything).field("item", item_check())
  report = Schema([shape]).validate([Record("a").field("item", :text("nut"))])
  Console.print(report.explain("a", "Order"))
  if report.records.is_empty() { 1 } else { 0 }
}
END
release_and_expect '"a" conforms to Order'

cat > src/item.stet <<'END'
import json
import local/shapes { Check, Value }

pub fn item_check() -> Check { :custom("valid", is_ok) }

fn is_ok(value: Value) -> Bool {
  :text(text) = value else return false
  _ = json.parse(text) catch _ { return false }
  true
}
END
release_both_ways "$refused"

cat > src/item.stet <<'END'
import unicode
import local/shapes { Check, Value }

pub fn item_check() -> Check { :custom("valid", is_ok) }

fn is_ok(value: Value) -> Bool {
  :text(text) = value else return false
  unicode.lower(text) == text and unicode.grapheme_count(text) <= 20
}
END
release_both_ways "$accepted"

cat > src/item.stet <<'END'
import local/shapes { Check, Value }

pub fn item_check() -> Check { :custom("valid", is_ok) }

fn is_ok(value: Value) -> Bool {
  :text(text) = value else panic("an item is text")
  text.size < 10
}
END
release_both_ways "$accepted"

cat > src/item.stet <<'END'
import local/shapes { Check, Value }

pub fn item_check() -> Check { :custom("valid", is_ok(_, :text)) }

fn is_ok(value: Value, check: Check) -> Bool { not check.accepts(value) }
END
release_both_ways "$refused"

write_catalog_check
release_both_ways "$refused"

# This check makes every call that README.md allows one to.
cat > src/item.stet <<'END'
import local/shapes { Audit, Check, Record, Report, Schema, Shape, Value }

pub fn item_check() -> Check {
  :custom("valid", is_ok(_, known_catalog(), known_catalog().audit()))
}

fn known_catalog() -> Report {
  product = Shape("Product").applies_where("name", :anything).field("name", :not_blank)
  Schema([product]).validate([Record("nut").field("name", :text(""))])
}

fn is_ok(value: Value, catalog: Report, audit: Audit) -> Bool {
  :text(id) = value else return false
  var record = Record(id).field("n", value).link("to", id)
  record.add_link("to", "{value} {audit}")
  shape = Shape(id)
    .field("n", :int)
    .optional_field("m", :int)
    .links("to", at_least: record.linked_ids("to").size, to: id)
    .every_link("to", to: id)
    .applies_where("n", :anything)
  is_name = audit.problems is [problem]
    and problem.causes is [:bad_field(broken, _)]
    and broken.rule().check.accepts(value)
  is_known = (
    catalog.conforms(id, "Product")
      or catalog.records_of("Product").has(id)
      or catalog.shapes_of(id) == [shape.name]
  ) catch error { "{error}".is_empty() }
  is_name and (is_known or audit.passed())
}
END
release_both_ways "$refused"
