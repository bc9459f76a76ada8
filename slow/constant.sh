#!/bin/sh
# Releases and runs programs that keep their generators in constants, each in a project of its own.
set -eu

package=$(cd "$(dirname "$0")/.." && pwd)
work=$(mktemp -d)
trap 'rm -rf "$work"' EXIT

# Releases the program on standard input, under this name.
release() {
  stet new "$work/$1" tool empty
  cd "$work/$1"
  stet add "$package" local/randomstrings
  rm -f src/main.tests
  cat > src/main.stet

  # This searches less than a release does, so it shows a proof that only just passes.
  stet prove --fresh
  stet release
}

release pins <<'END'
import local/randomstrings { Class, Generator, Rules, characters }

const pins = Generator(Rules { length: 4, classes: [Class { symbols: characters("0123456789") }] })

fn main() { Console.print(pins.draw(size => Random.bytes(size))) }
END
out/main | grep -Ex '[0-9]{4}'

release vouchers <<'END'
import local/randomstrings { Campaign, Class, Generator, Rules, characters }

const vouchers = Generator(Rules {
  length: 8,
  classes: [
    Class { symbols: characters("ABCDEFGHJKLMNPQRSTUVWXYZ"), max_run: 3 },
    Class { symbols: characters("23456789"), min_count: 2 },
  ],
  prefix: "SPRING-",
  max_repeat: 2,
  forbidden: ["bad", "sex", "234"],
  ignore_case: true,
})

fn main() {
  var campaign = Campaign(vouchers, vouchers.draw_batch(5, size => Random.bytes(size)))
  code = campaign.draw(size => Random.bytes(size))
  Console.print("{vouchers.total()} {campaign.remaining()} {code}")
}
END
out/main | grep -Ex '401867124088 401867124082 SPRING-[A-Z2-9]{8}'
