// Counts and draws at the sizes of real use. The totals were worked out separately, in Python.

import randomstrings { Class, Generator, Rules, characters }
import /tests/samples { word }

fn try_batch(name: Str, rules: Rules, total: Str, count: Size) {
  start = Clock.monotonic()
  generator = Generator(rules)
  if generator.total().decimal() != total { panic("{name}: counted {generator.total()}") }

  batch = generator.draw_batch(count, size => Random.bytes(size))
  if Set.of(batch).size != count { panic("{name}: the batch is short, or has a duplicate") }
  Console.print("{count} {name} in {Clock.monotonic() - start}")

  for text in batch {
    if not text.starts_with(rules.prefix) { panic("{name}: {text} lacks the prefix") }
    number = generator.number_of(text) else panic("{name}: {text} has no number")
    if generator.string_at(number) != text { panic("{name}: {text} has the wrong number") }
  }
}

fn main() {
  forbidden = List.filled_by(500, n => word(n, 3 + n % 4))
  letters = Class { symbols: characters("ABCDEFGHJKLMNPQRSTUVWXYZ"), max_run: 4 }
  digits = Class { symbols: characters("23456789"), min_count: 2 }
  vouchers = Rules {
    length: 12,
    classes: [letters, digits],
    max_repeat: 2,
    forbidden,
    ignore_case: true,
  }

  try_batch("vouchers", vouchers, "428299439235050744", 200_000)

  // Some fragments begin with the end of this prefix, and of the next.
  try_batch(
    "spring vouchers",
    Rules { ..vouchers, prefix: "SPRING" },
    "424271564052230616",
    200_000,
  )

  words = Class { symbols: List.filled_by(7776, n => word(n, 5 + n % 4)) }
  phrases = Rules { length: 8, classes: [words], separator: "-", max_repeat: 1, forbidden }
  try_batch("passphrases", phrases, "4997468903778816413697628618752", 50_000)
  mine = Rules { ..phrases, prefix: "my" }
  try_batch("passphrases with a prefix", mine, "4735132670789990948328304214016", 50_000)

  pins = Rules { length: 6, classes: [Class { symbols: characters("0123456789") }], max_repeat: 1 }
  try_batch("PINs, which is all of them,", pins, "590490", 590_490)
}
