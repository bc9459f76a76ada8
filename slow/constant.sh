#!/bin/sh
# Releases and runs a program that keeps its generator in a constant.
set -eu

package=$(cd "$(dirname "$0")/.." && pwd)
work=$(mktemp -d)
trap 'rm -rf "$work"' EXIT

stet new "$work/app" tool empty
cd "$work/app"
stet add "$package" local/randomstrings
rm -f src/main.tests
cat > src/main.stet <<'END'
import local/randomstrings { Class, Generator, Rules, characters }

const pins = Generator(Rules { length: 4, classes: [Class { symbols: characters("0123456789") }] })

fn main() { Console.print(pins.draw(size => Random.bytes(size))) }
END
stet release
out/app | grep -Ex '[0-9]{4}'
