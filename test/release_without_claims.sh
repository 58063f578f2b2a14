#!/bin/sh
# A program that claims nothing proves none of the package's claims. So whatever its checks are,
# none of those can stop its release.
. test/support/releases.sh
. "$package/test/support/orders.sh"

write_catalog_check
write_main_without_claims
stet prove --json | grep -qF '"all_claims":[]' || {
  echo "the program has to prove the package's claims again"
  exit 1
}

release_and_expect "$refused"
