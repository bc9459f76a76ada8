# What the scripts in this folder share. They read it with `.`, and it isn't run by itself.

package=$(cd "$(dirname "$0")/.." && pwd)
work=$(mktemp -d)
trap 'rm -rf "$work"' EXIT

# Goes into a new project of this name, which imports the package, and proves the program on
# standard input there.
prove_importer() {
  stet new "$work/$1" tool empty
  cd "$work/$1"
  stet add "$package" local/randomstrings
  rm -f src/main.tests
  cat > src/main.stet

  # This searches less than a release does, so it shows a proof that only just passes.
  stet prove --fresh
}
