#!/bin/sh
# A program with a claim of its own does prove the package's claims again, and is still released.
# slow/checks.sh tries this with more checks.
. test/support/releases.sh

write_catalog_program 'catalog.conforms(id, "Product") catch _ { false }'
add_claim
release_and_expect "$refused"
