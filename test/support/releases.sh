# For the scripts that release a program with one custom check. Reading this, from the package's
# folder, makes a project that imports the package, and goes there.
set -eu

package=$PWD
folder=$(mktemp -d)
trap 'rm -rf "$folder"' EXIT

stet new "$folder/importer" tool empty
cd "$folder/importer"
stet add "$package" local/shapes

refusal='"a" is refused as Order:
  item is "nut", but must be valid'
refused="$refusal
failed: 1 problem, 0 knock-ons, 0 strays
$refusal"
accepted='"a" conforms to Order
passed: 1 record'

# Writes a program that explains and audits one order. $1 is its check, and the input has the
# imports and the function that this needs.
write_program() {
  cat > src/main.stet
  cat >> src/main.stet <<END

fn main() {
  shape = Shape("Order")
    .applies_where("item", :anything)
    .field("item", :custom("valid", $1))
  report = Schema([shape]).validate([Record("a").field("item", :text("nut"))])
  Console.print(report.explain("a", "Order"))
  Console.print("{report.audit()}")
}
END
}

# Writes that program with a check that asks the question in $1, about `id`, of a `catalog`.
write_catalog_program() {
  write_program 'is_ok(_, Schema([Shape("Product")]).validate([Record("bolt")]))' <<END
import local/shapes { Record, Report, Schema, Shape, Value }

fn is_ok(value: Value, catalog: Report) -> Bool {
  :text(id) = value else return false
  $1
}
END
}

# Releases the program with no proofs from an earlier release, and checks that it prints $1.
release_and_expect() {
  rm -rf proofs
  stet release --fresh
  out/main > "$folder/printed"
  printf '%s\n' "$1" | diff - "$folder/printed"
}

# Gives the program a claim of its own, about its exit code. Its release then proves the claims of
# all that it calls in the package, with its check in them.
add_claim() {
  sed -e '/^fn main/a\
  claim if succeeds { result <= 1 }\
' -e 's/^fn main() {/fn main() -> u8 {/' -e '$d' src/main.stet > "$folder/edited"
  printf '  if report.records.is_empty() { 1 } else { 0 }\n}\n' >> "$folder/edited"
  mv "$folder/edited" src/main.stet
}
