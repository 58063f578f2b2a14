# Programs that check one order's item. Each is two whole files: src/main.stet, and src/item.stet,
# whose `item_check` returns a custom check.

# What they print, as the check refuses or accepts "nut".
refusal='"a" is refused as Order:
  item is "nut", but must be valid'
refused="$refusal
failed: 1 problem, 0 knock-ons, 0 strays
$refusal"
accepted='"a" conforms to Order
passed: 1 record'

write_main_without_claims() {
  cat > src/main.stet <<'END'
import local/shapes { Record, Schema, Shape }
import ./item { item_check }

fn main() {
  shape = Shape("Order").applies_where("item", :anything).field("item", item_check())
  report = Schema([shape]).validate([Record("a").field("item", :text("nut"))])
  Console.print(report.explain("a", "Order"))
  Console.print("{report.audit()}")
}
END
}

# This one's release proves the claims of all that it calls in the package, with its check in them.
write_main_with_a_claim() {
  cat > src/main.stet <<'END'
import local/shapes { Record, Schema, Shape }
import ./item { item_check }

fn main() -> u8 {
  claim if succeeds { result <= 1 }

  shape = Shape("Order").applies_where("item", :anything).field("item", item_check())
  report = Schema([shape]).validate([Record("a").field("item", :text("nut"))])
  Console.print(report.explain("a", "Order"))
  Console.print("{report.audit()}")
  if report.records.is_empty() { 1 } else { 0 }
}
END
}

write_catalog_check() {
  cat > src/item.stet <<'END'
import local/shapes { Check, Record, Report, Schema, Shape, Value }

pub fn item_check() -> Check {
  :custom("valid", is_ok(_, Schema([Shape("Product")]).validate([Record("bolt")])))
}

fn is_ok(value: Value, catalog: Report) -> Bool {
  :text(id) = value else return false
  catalog.conforms(id, "Product") catch _ { false }
}
END
}
