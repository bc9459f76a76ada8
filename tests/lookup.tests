// agreement.tests also compares lookups with the model, for all of its rules.

import big { Nat }
import randomstrings { Class, Generator, Rules }
import ./helpers { nat }
import ./samples { nine, nine_codes, pins, run_together }

test "a valid string has the number that gives it" {
  generator = nine_codes()
  for number, text in nine {
    expect generator.number_of(text) == nat(number)
    expect generator.string_at(nat(number)) == text
  }
}

test "a text that breaks a rule, or only nearly matches, has no number" {
  expect nine_codes().number_of(each("B2", "AB", "11", "a1", "A3", "A", "A1A", "A1 ", "")) is none
}

test "words are looked up without a separator" {
  letters = Generator(Rules { length: 2, classes: [Class { symbols: ["a", "b", "ab"] }] })
  expect letters.number_of("ab") == nat(1)
  expect letters.number_of("abab") == nat(6)
  expect letters.number_of("aba") == nat(8)
  expect letters.number_of(each("a", "bba")) is none

  words = Generator(Rules { length: 2, classes: [Class { symbols: ["car", "carp", "pet"] }] })
  expect words.number_of("carpet") == nat(2)
  expect words.number_of("carppet") == nat(5)
}

test "words that contain the separator are looked up" {
  words = Class { symbols: ["yo-yo", "t-shirt", "hat"] }
  generator = Generator(Rules { length: 2, classes: [words], separator: "-", max_repeat: 1 })
  expect generator.number_of("yo-yo-t-shirt") == nat(0)
  expect generator.number_of("hat-yo-yo") == nat(5)
  expect generator.number_of(each("yo-yo", "yo-yo-yo-yo", "hat-yo-yo-")) is none
}

test "with a length of 0, only the empty text has a number" {
  generator = Generator(Rules { length: 0, classes: [], separator: each("", "-") })
  expect generator.number_of("") == nat(0)
  expect generator.number_of("-") is none
}

test "a number can be larger than a machine word" {
  generator = pins(40)
  number = Nat.from_u64(7).pow(47)
  expect generator.number_of(generator.string_at(number) else "") == number
}

test "run-together words with a prefix and no repeats keep their numbers" {
  set_time_limit(120s)

  generator = Generator(Rules { ..run_together(1000, 200), length: 3, prefix: "my", max_repeat: 1 })
  expect generator.total() == nat(412_869_819)
  for (text, number) in [
    ("myYzldtdkWewxgavRxytplye", 84_985_615),
    ("myJzdiaohrFrleffkfIfacdtt", 340_077_064),
  ] {
    expect generator.number_of(text) == nat(number)
    expect generator.string_at(nat(number)) == text
  }
}
