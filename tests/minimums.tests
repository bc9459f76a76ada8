// Minimums that are more than the length, which have to be refused without counting.

import randomstrings { Class, Generator, Rules }
import ./samples { strings_in_order }

fn one_short(symbols: [Text], length: Size) -> Rules {
  Rules { length, classes: [Class { symbols, min_count: length + 1 }] }
}

test "a minimum that's more than the length is refused, however large they are" {
  expect Generator(one_short(["A"], each(0, 1_000_000_000, 1 << 55))) fails :nothing_allowed
}

test "minimums may add up to more than the length, if their classes overlap" {
  first = Class { symbols: ["A", "B"], min_count: 3 }
  second = Class { symbols: ["B", "C"], min_count: 3 }
  expect strings_in_order(Generator(Rules { length: 3, classes: [first, second] })) == ["BBB"]
}

test "the other refusals come before an impossible minimum" {
  length = each(2, 1 << 55)
  rules = Rules { ..one_short(["A", "B"], length), prefix: "BAD", forbidden: ["BAD"] }
  expect Generator(rules) fails :fragment_in_prefix("BAD")
  expect Generator(Rules { ..rules, forbidden: [""] }) fails :empty_fragment
  expect Generator(one_short(["A", ""], length)) fails :empty_symbol
  expect Generator(one_short(["car", "carpet", "pets", "s"], length)) fails :ambiguous("carpets")
}
