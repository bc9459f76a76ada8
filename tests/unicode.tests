// Case, accents, and what counts as one character.

import randomstrings { Class, Generator, Rules, characters }
import ./helpers { nat, sorted_strings }

test "a fragment's case matters unless it's ignored" {
  rules = Rules { length: 2, classes: [Class { symbols: characters("NO") }], forbidden: ["no"] }
  expect sorted_strings(Generator(rules)) == ["NN", "NO", "ON", "OO"]
  expect sorted_strings(Generator(Rules { ..rules, ignore_case: true })) == ["NN", "ON", "OO"]
}

fn is_forbidden(symbol: Text, fragment: Text, ignore_case: Bool) -> Bool {
  rules = Rules {
    length: 1,
    classes: [Class { symbols: [symbol] }],
    forbidden: [fragment],
    ignore_case,
  }

  _ = Generator(rules) catch :nothing_allowed { return true }
  false
}

test is_forbidden {
  "ΟΔΟΣ", "οδος", true     => true  // Sigma has two lower cases.
  "\u{212a}m", "KM", true  => true  // The kelvin sign is longer than the letter that it folds to.
  "\u{212a}m", "Km", false => false
  "ß", "ss", true          => false
  "KIZ", "kız", true       => false  // Only Turkish and its kin pair I with a dotless ı.
  "é", "e\u{301}", true    => false
  "e\u{301}", "é", false   => false
}

test "a composed letter and one with a combining accent are two symbols" {
  rules = Rules { length: 2, classes: [Class { symbols: ["é", "e\u{301}"] }], max_repeat: 1 }
  expect sorted_strings(Generator(rules)) == ["e\u{301}é", "ée\u{301}"]
}

test "a character keeps its accent" { expect characters("ae\u{301}ß") == ["a", "e\u{301}", "ß"] }

test "texts are compared by their bytes" {
  generator = Generator(Rules { length: 1, classes: [Class { symbols: ["e", "\u{e9}"] }] })
  expect generator.number_of("\u{e9}") == nat(1)
  expect generator.number_of("e\u{301}") is none
}
