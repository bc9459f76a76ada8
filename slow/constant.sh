#!/bin/sh
# Releases and runs programs that keep their generators in constants, each in a project of its own.
set -eu
. "$(dirname "$0")/helpers.sh"

prove_importer pins <<'END'
import local/randomstrings { Class, Generator, Rules, characters }

const pins = Generator(Rules { length: 4, classes: [Class { symbols: characters("0123456789") }] })

fn main() { Console.print(pins.draw(size => Random.bytes(size))) }
END
stet release
out/main | grep -Ex '[0-9]{4}'

prove_importer vouchers <<'END'
import local/randomstrings { Campaign, Class, Generator, Rules, characters }

const vouchers = Generator(Rules {
  length: 8,
  classes: [
    Class { symbols: characters("ABCDEFGHJKLMNPQRSTUVWXYZ"), max_run: 3 },
    Class { symbols: characters("23456789"), min_count: 2 },
  ],
  prefix: "SPRING-",
  max_repeat: 2,
  forbidden: ["bad", "sex", "234"],
  ignore_case: true,
})

fn main() {
  var campaign = Campaign(vouchers, vouchers.draw_batch(5, size => Random.bytes(size)))
  code = campaign.draw(size => Random.bytes(size))
  Console.print("{vouchers.total()} {campaign.remaining()} {code}")
}
END
stet release
out/main | grep -Ex '401867124088 401867124082 SPRING-[A-Z2-9]{8}'
