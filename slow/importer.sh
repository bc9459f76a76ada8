#!/bin/sh
# Proves and runs the README's example in a project of its own. An importer proves the claims that
# it relies on again, without proofs/found, so a proof can pass here and still fail there.
set -eu

package=$(cd "$(dirname "$0")/.." && pwd)
work=$(mktemp -d)
trap 'rm -rf "$work"' EXIT

stet new "$work/app" tool empty
cd "$work/app"
stet add "$package" local/randomstrings
rm -f src/main.tests
awk '/^```/ { inside = ($0 == "```stet"); next } inside' "$package/README.md" > src/main.stet
stet prove --fresh
test "$(stet run src/main.stet | sed -n 1p)" = 401867124088
