# For the scripts that release a program which imports this package. Reading this, from the
# package's folder, makes a project as README.md says to, and goes there.
set -eu

package=$PWD
folder=$(mktemp -d)
trap 'rm -rf "$folder"' EXIT

stet new "$folder/importer" tool empty
cd "$folder/importer"
stet add "$package" local/shapes

# Releases the program with no proofs from an earlier release. Checks that it prints $1, and exits
# with $2, or with 0 if that's left out.
release_and_expect() {
  rm -rf proofs
  stet release --fresh
  code=0
  out/main > "$folder/printed" || code=$?
  printf '%s\n' "$1" | diff - "$folder/printed"
  [ "$code" = "${2:-0}" ] || {
    echo "the program exited with $code"
    exit 1
  }
}
