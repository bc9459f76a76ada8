// Counts codes when many old ones are forbidden, with their prefix or without it.

import random
import randomstrings { Class, Generator, Rules, characters }
import /tests/samples { vouchers, word }
import ./helpers { best_time }

// Forbids each of the codes too, with the prefix in front if `has_prefix` holds for its position.
fn forbidding(rules: Rules, codes: [Text], has_prefix: fn(Size) -> Bool) -> Rules {
  var forbidden = copy rules.forbidden
  for at, code in codes {
    forbidden.push(if has_prefix(at) { rules.prefix + code } else { code })
  }

  Rules { ..rules, forbidden }
}

fn time_to_count(rules: Rules, total: Str) -> Duration {
  best_time(() => {
    counted = Generator(rules).total()
    if counted.decimal() != total { panic("counted {counted}") }
  })
}

// The codes are as long as the rules' strings, so every form of the list allows the same ones.
fn compare_forms(name: Str, rules: Rules, codes: [Text], total: Str) {
  all = time_to_count(forbidding(rules, codes, _ => true), total)
  bare = time_to_count(forbidding(rules, codes, _ => false), total)
  mixed = time_to_count(forbidding(rules, codes, at => at % 2 == 0), total)
  Console.print("{name}: {all} with the prefix, {bare} without, and {mixed} with half of each")
  if mixed > max(all, bare) * 2 { panic("a mixed list of {name} is too slow") }
}

// Forbids some of the rules' own strings, and gives the prefix to a drawn share of them.
fn compare_shares(name: Str, rules: Rules, count: Size) {
  var rng = random.new(1)
  generator = Generator(rules)
  drawn = generator.draw_batch(count, size => rng.bytes(size))
  codes = drawn.map(code => copy code.trim_prefix(rules.prefix))
  total = Generator(forbidding(rules, codes, _ => true)).total().decimal()
  bare = time_to_count(forbidding(rules, codes, _ => false), total)
  for share in [0.3, 0.7] {
    mixed = time_to_count(forbidding(rules, codes, _ => rng.chance(share)), total)
    Console.print("{name}: {bare} without the prefix, and {mixed} with it on {share} of them")
    if mixed > bare * 2 { panic("a mixed list of {name} is too slow") }
  }
}

fn compare_kinds() {
  compare_shares("vouchers", Rules { ..vouchers(), forbidden: [] }, 5000)

  hex = Class { symbols: characters("0123456789abcdef") }
  compare_shares("long keys", Rules { length: 24, classes: [hex], prefix: "key_" }, 1500)

  words = Class { symbols: List.filled_by(20, n => word(n, 3)) }
  compare_shares(
    "passphrases",
    Rules { length: 8, classes: [words], prefix: "My:", separator: "-" },
    5000,
  )
}

fn main() {
  compare_kinds()

  digits = Rules {
    length: 10,
    classes: [Class { symbols: characters("0123456789") }],
    prefix: "GO-",
  }

  codes = List.filled_by(50_000, k => (k * 2_654_435_761 % 10_000_000_000).zero_pad(10))
  compare_forms("50,000 numbers", digits, codes, "9999950000")

  generator = Generator(forbidding(digits, codes, at => at % 2 == 0))
  if ["GO-0000000000", "GO-2654435761"].any(code => generator.number_of(code) is not none) {
    panic("a forbidden code has a number")
  }

  if generator.number_of("GO-0000000001") is none { panic("a valid code has no number") }
}
