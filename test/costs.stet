// Checks what refusals cost. It goes by CPU time, since other scripts run beside it.

import shapes { Check, Record, Report, Schema, Shape, Value }
import unix

data Wrong { what: Text }

fn confirm(is_right: Bool, what: Str) {
  if not is_right { fail Wrong { what } }
}

data Usage { time: Duration, peak_megabytes: Int }

fn usage() -> Usage {
  :ok(user, system, peak) = Process.resource_usage() else fail Wrong { what: "usage can be read" }
  Usage { time: Duration.from_ms((user + system) / 1_000), peak_megabytes: peak / 1_000_000 }
}

fn time_of<E>(work: fn() fails E) -> Duration {
  start = usage().time
  work()
  usage().time - start
}

fn confirm_cheap<E>(name: Str, most_megabytes: Int, work: fn() fails E) {
  time = time_of(work)
  peak = usage().peak_megabytes
  Console.print("{name}: {time}, and a peak of {peak} MB so far")
  confirm(time < 2s and peak < most_megabytes, "{name}: under two seconds and {most_megabytes} MB")
}

fn checking(shape: Str, field: Str, take check: Check) -> Schema {
  Schema([Shape(shape).applies_where(field, :anything).field(field, check)])
}

fn codes(count: Size) -> List<Value> { List.filled_by(count, at => Value.text("C{at}")) }

fn bad_postal_codes() {
  addresses = List.filled_by(2_000, at => Record("a{at}").field("code", :text("X")))
  audit = checking("Address", "code", :one_of(codes(40_000))).validate(addresses).audit()
  start = """
    failed: 2,000 problems, 0 knock-ons, 0 strays
    "a0" is refused as Address:
      code is "X", but must be one of 40,000 choices, starting with "C0", "C1", "C2", "C3", "C4"

    """
  confirm("{audit}".starts_with(start), "each address is a problem")
}

fn catalog_of(count: Size) -> Report {
  products = List.filled_by(count, at => Record("p{at}").field("name", :text("Product {at}")))
  Schema([Shape("Product").field("name", :not_blank)]).validate(products)
}

fn is_product(value: Value, catalog: Report) -> Bool {
  :text(id) = value else return false
  catalog.conforms(id, "Product") catch _ { false }
}

fn bad_orders() {
  schema = checking("Order", "item", :custom("a product", is_product(_, catalog_of(100_000))))
  report = schema.validate(List.filled_by(100_000, at => {
    Record("o{at}").field("item", :text(if at < 5_000 { "nut" } else { "p{at}" }))
  }))

  var expected = "failed: 5,000 problems, 0 knock-ons, 0 strays"
  for at in 0..5_000 {
    words = "\"o{at}\" is refused as Order:\n  item is \"nut\", but must be a product"
    confirm(report.explain("o{at}", "Order") == words, "each bad order is explained")
    expected.add("\n{words}")
  }

  confirm("{report.audit()}" == expected, "each bad order is a problem")
}

fn main() {
  // The peak is the whole process's, so the lowest limit comes first.
  confirm_cheap("bad postal codes", 200, () => bad_postal_codes())
  confirm_cheap("bad orders", 500, () => bad_orders())
}
