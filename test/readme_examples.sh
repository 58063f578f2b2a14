#!/bin/sh
# Each whole program in README.md is released, and prints just what README.md shows.
. test/support/releases.sh

# Prints the first block of code in the language $2 below the heading $1.
block() {
  awk -v heading="$1" -v fence="\`\`\`$2" '
    $0 == heading { is_below = 1 }
    is_inside && $0 == "```" { exit }
    is_inside { print }
    is_below && $0 == fence { is_inside = 1 }
  ' "$package/README.md"
}

# Runs the example below the heading $1, which has to exit with $2.
run_example() {
  block "$1" stet > src/main.stet
  release_and_expect "$(block "$1" text)" "$2"
}

run_example '## Validating your records' 1
run_example '### Checking against a catalog' 0
run_example '### Records that come in parts' 0
