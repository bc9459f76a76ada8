// Prints some voucher codes and a passphrase, and shows a request that's refused.

import randomstrings { Class, Generator, Rules, TooFewStrings, characters }

// A real passphrase needs a list of thousands.
const words = """
  acorn badger cedar dune ember fern glacier heron island juniper kelp lichen maple nettle otter
  pebble quartz raven sorrel thistle umber vole willow yarrow zephyr birch clover delta eagle finch
  """

fn print_vouchers() {
  vouchers = Generator(Rules {
    length: 8,
    classes: [
      Class { symbols: characters("ABCDEFGHJKLMNPQRSTUVWXYZ"), max_run: 3 },
      Class { symbols: characters("23456789"), min_count: 2 },
    ],
    max_repeat: 2,
    forbidden: ["bad", "sex", "234"],
    ignore_case: true,
  })

  Console.print("There are {vouchers.total()} voucher codes, such as:")
  for code in vouchers.draw_batch(5, size => Random.bytes(size)) { Console.print("  {code}") }

  percent = 100.0 * vouchers.collision_risk(100_000)
  Console.print("Drawn one at a time, 100,000 have a {percent.to_fixed(1)}% risk of a duplicate.")
}

fn print_passphrase() {
  phrases = Generator(Rules {
    length: 6,
    classes: [
      Class { symbols: words.words().map(word => copy word) },
      Class { symbols: List.filled_by(90, n => "{10 + n}"), min_count: 1, max_run: 1 },
    ],
    separator: "-",
    max_repeat: 1,
  })

  Console.print("There are {phrases.total()} passphrases, such as:")
  Console.print("  {phrases.draw(size => Random.bytes(size))}")
}

fn print_refusal() {
  digits = Class { symbols: characters("0123456789") }
  pins = Generator(Rules { length: 4, classes: [digits], max_repeat: 1 })
  _ = pins.draw_batch(10_000, size => Random.bytes(size)) catch TooFewStrings(refusal) {
    Console.print("A batch of PINs was refused: {refusal}.")
  }
}

fn main() {
  print_vouchers()
  print_passphrase()
  print_refusal()
}
