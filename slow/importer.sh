#!/bin/sh
# Proves and runs the README's example in a project of its own. An importer proves the claims that
# it relies on again, without proofs/found, so a proof can pass here and still fail there.
set -eu
. "$(dirname "$0")/helpers.sh"

awk '/^```/ { inside = ($0 == "```stet"); next } inside' "$package/README.md" > "$work/example.stet"
prove_importer app < "$work/example.stet"
test "$(stet run src/main.stet | sed -n 1p)" = 401867124088
