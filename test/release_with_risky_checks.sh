#!/bin/sh
# A program is released though its checks may panic, loop, recurse or call back into the package.
# It has a claim, so its release proves the package's again, with those checks in them.
. test/support/releases.sh

# There's a check for each way that a function can defeat a proof that it returns.
cat > src/main.stet <<'END'
import local/shapes { Check, Record, Report, Schema, Shape, Value }

// This would panic if the step were 0.
fn is_multiple(value: Value, step: Int) -> Bool { value is :int(number) and number % step == 0 }

// This panics on purpose, and may overflow.
fn has_small_square(value: Value) -> Bool {
  :int(number) = value else panic("a count is always an integer")
  number * number < 10
}

// Nobody knows whether this loop always ends.
fn falls_quickly(value: Value) -> Bool {
  :int(start) = value else return false
  var number = start, steps = 0
  while number > 1 {
    number = if number % 2 == 0 { number / 2 } else { 3 * number + 1 }
    steps += 1
  }

  steps < 10
}

// This calls itself.
fn is_power_of_two(value: Value) -> Bool {
  :int(number) = value else return false
  number == 1 or (number > 0 and number % 2 == 0 and is_power_of_two(:int(number / 2)))
}

// These two call back into the package.
fn is_refused_by(value: Value, check: Check) -> Bool { not check.accepts(value) }

fn is_product(value: Value, catalog: Report) -> Bool {
  :text(id) = value else return false
  catalog.conforms(id, "Product") catch _ { false }
}

fn main() -> u8 {
  claim if succeeds { result <= 1 }

  catalog = Schema([Shape("Product")]).validate_parts([Record("bolt")])
  shape = Shape("Order")
    .applies_where("count", :custom("small when squared", has_small_square))
    .applies_where("count", :custom("quick to fall", falls_quickly))
    .field("count", :custom("a multiple of 5", is_multiple(_, 5)))
    .field("count", :custom("small when squared", has_small_square))
    .field("count", :custom("quick to fall", falls_quickly))
    .field("count", :custom("a power of two", is_power_of_two))
    .field("item", :custom("other than text", is_refused_by(_, :text)))
    .field("item", :custom("a product", is_product(_, catalog)))
  order = Record("a").field("count", :int(7)).field("item", :text("nut"))
  report = Schema([shape]).validate([order])
  Console.print(report.explain("a", "Order"))
  Console.print("{report.audit()}")
  if report.records.is_empty() { 1 } else { 0 }
}
END

release_and_expect '"a" is refused as Order:
  count is 7, but must be a multiple of 5
  count is 7, but must be small when squared
  count is 7, but must be quick to fall
  count is 7, but must be a power of two
  item is "nut", but must be other than text
  item is "nut", but must be a product
failed: 0 problems, 0 knock-ons, 1 stray
no shape applies to "a"'
