#!/bin/sh
# A program with a claim of its own does prove the package's claims again, and is still released.
# slow/checks.sh tries this with more checks.
. test/support/releases.sh
. "$package/test/support/orders.sh"

write_catalog_check
write_main_with_a_claim
release_and_expect "$refused"
