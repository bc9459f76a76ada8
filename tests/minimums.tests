// Minimums that don't fit in the length, which have to be refused without counting.

import random
import randomstrings { Class, Generator, Rules }
import ./helpers { refusal, some_text, strings_in_order }
import ./samples { one_short }

test "a minimum that's more than the length is refused, however large they are" {
  expect Generator(one_short(["A"], each(0, 1_000_000_000, 1 << 55))) fails :nothing_allowed
}

test "minimum counts that can't fit are refused without a search of their combinations" {
  classes = List.filled_by(40, at => Class { symbols: ["<{at}>"], min_count: 1 })
  expect Generator(Rules { length: 39, classes }) fails :nothing_allowed

  huge = List.filled(200, Class { symbols: ["a"], min_count: 1 << 56 })
  expect Generator(Rules { length: 9, classes: huge }) fails :nothing_allowed
}

test "minimums may add up to more than the length, if their classes overlap" {
  first = Class { symbols: ["A", "B"], min_count: 3 }
  second = Class { symbols: ["B", "C"], min_count: 3 }
  expect strings_in_order(Generator(Rules { length: 3, classes: [first, second] })) == ["BBB"]
}

// Two readings of xabcdabcd… never end together, and one has ever more symbols than the other.
test "the search for two spellings doesn't go on to the whole length" {
  rules = one_short(["x", "xa", "abcd", "bc", "da"], each(1_000_000_000, 1 << 55))
  expect Generator(rules) fails :nothing_allowed
}

// Such short words spell some text in two ways well before a length of 60, if they ever do.
test "an impossible minimum is refused for the same reason at any great length" (seed: Int) {
  var rng = random.new(seed)
  letters: List<Text> = ["a", "b"]
  for _ in 0..20 {
    words = List.filled_by(rng.between(1, 5), _ => some_text(edit rng, letters, 1, 4))
    short = Rules {
      ..one_short(words, 60),
      prefix: some_text(edit rng, letters, 1, 4),
      separator: if rng.chance(0.3) { "a" } else { "" },
      forbidden: List.filled_by(rng.below(2), _ => some_text(edit rng, letters, 1, 4)),
    }

    length = Size(rng.between(1 << 30, 1 << 55))
    long = Rules { ..short, length, classes: one_short(words, length).classes }
    expect refusal(long) == refusal(short)
  }
}
