#!/bin/sh
# Adds this package to a new program, as README.md says to, and then releases and runs that.
# Its release proves some of the package's claims again, for the custom checks that it has.
set -eu

package=$PWD
folder=$(mktemp -d)
trap 'rm -rf "$folder"' EXIT

stet new "$folder/importer" tool empty
cd "$folder/importer"
stet add "$package" local/shapes

cat > src/main.stet <<'END'
import local/shapes { Record, Schema, Shape, Value }

// This would panic if the step were 0.
fn is_multiple(value: Value, step: Int) -> Bool { value is :int(number) and number % step == 0 }

fn main() {
  shape = Shape("Order").field("count", :custom("a multiple of 5", is_multiple(_, 5)))
  report = Schema([shape]).validate([Record("a").field("count", :int(7))])
  Console.print(report.explain("a", "Order"))
}
END

stet release
out/main > printed
diff - printed <<'END'
"a" is refused as Order:
  count is 7, but must be a multiple of 5
END
