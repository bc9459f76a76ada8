// Rules whose strings, or whose totals, are known without the model.

import big { Nat }
import randomstrings { Class, Generator, Rules, characters }
import ./helpers { sorted_strings }

test "a fragment is found across words, and no separator follows the last word" {
  words = Class { symbols: ["ox", "yak"] }
  rules = Rules { length: 2, classes: [words], separator: "-" }
  expect sorted_strings(Generator(Rules { ..rules, forbidden: ["x-y"] }))
    == ["ox-ox", "yak-ox", "yak-yak"]
  expect sorted_strings(Generator(Rules { ..rules, forbidden: ["x-"] })) == ["yak-ox", "yak-yak"]
  expect Generator(Rules { ..rules, forbidden: ["-"] }) fails :nothing_allowed
}

test "the number of long strings without 11 is a Fibonacci number" {
  rules = Rules { length: 200, classes: [Class { symbols: characters("01") }], forbidden: ["11"] }
  expect "{Generator(rules).total()}" == "734544867157818093234908902110449296423351"
}

test "a count too large for a machine word is exact" {
  letters = Class { symbols: characters("abcdefghijklmnopqrstuvwxyz"), min_count: 1 }
  digits = Class { symbols: characters("0123456789"), min_count: 1 }

  // This is 36^30 - 26^30 - 10^30.
  total = Generator(Rules { length: 30, classes: [letters, digits] }).total()
  expect "{total}" == "48870864781787971743403493652744987894140108800"
}

test "a long word list with a limit on repeats is counted exactly" {
  words = Class { symbols: List.filled_by(7776, n => "w{n}") }
  generator = Generator(Rules { length: 6, classes: [words], separator: " ", max_repeat: 1 })
  expect generator.total() == Nat.from_u64(7775).pow(5).mul(Nat.from_u64(7776))
}

test "a class with a run of 0 removes its symbols from the others" {
  look_alikes = Class { symbols: characters("0O"), max_run: 0 }
  rules = Rules { length: 1, classes: [Class { symbols: characters("0O2A") }, look_alikes] }
  expect sorted_strings(Generator(rules)) == ["2", "A"]
}

test "a length of 0 allows just the empty string" {
  expect sorted_strings(Generator(Rules { length: 0, classes: [Class { symbols: ["a"] }] })) == [""]
}
