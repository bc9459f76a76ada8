#!/bin/sh
# Proves and runs each of the README's examples in a project of its own. A proof can pass our gate
# and still fail there, as MAINTAINING.md explains.
set -eu
. "$(dirname "$0")/helpers.sh"

awk -v work="$work" '
  /^```/ { inside = ($0 == "```stet"); count += inside; next }
  inside { print > (work "/example" count ".stet") }
' "$package/README.md"

for example in "$work"/example*.stet; do
  prove_importer "$(basename "$example" .stet)" < "$example"
  stet run src/main.stet > printed
  cat printed

  # Each line that a comment says it prints has to be there.
  sed -n 's|.*// prints ||p' "$example" | while read -r line; do grep -qFx "$line" printed; done
done
