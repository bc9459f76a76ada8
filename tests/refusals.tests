// Why rules are refused, and which reason comes first. Two spellings are in ambiguity.tests, and
// minimums that have to be refused quickly are in minimums.tests.

import randomstrings { Class, Generator, Rules, characters }
import ./helpers { nat, refusal, strings_in_order }
import ./samples { one_short, vouchers }

test "an empty symbol is refused" {
  rules = Rules { length: 2, classes: [Class { symbols: ["a", ""] }] }
  expect Generator(rules) fails :empty_symbol
  expect "{refusal(rules)}" == "a class has an empty symbol"
}

test "an empty fragment is refused" {
  rules = Rules { length: 2, classes: [Class { symbols: ["a"] }], forbidden: ["b", ""] }
  expect Generator(rules) fails :empty_fragment
  expect "{refusal(rules)}" == "a forbidden fragment is empty, and every string contains that"
}

test "a prefix that has a fragment is refused for it, at any length" {
  rules = Rules {
    length: each(0..3),
    classes: [Class { symbols: ["1", "2"] }],
    prefix: each("BADGE-", "Sinbad"),
    forbidden: ["bad"],
    ignore_case: true,
  }

  expect Generator(rules) fails :fragment_in_prefix("bad")
}

test "a refusal names the fragment that's in the prefix, as it was written" {
  essex = Rules { ..vouchers(), prefix: "ESSEX-" }
  expect "{refusal(essex)}" == `the prefix contains the forbidden fragment "sex"`
  expect Generator(Rules { ..essex, ignore_case: false }).total() == nat(401_906_745_216)
  expect "{refusal(Rules { ..essex, forbidden: ["sEx"] })}"
    == `the prefix contains the forbidden fragment "sEx"`
}

test "of several fragments in the prefix, the first in the list is named" {
  rules = Rules { ..vouchers(), prefix: "BADSEX-", forbidden: ["234", "sex", "bad"] }
  expect "{refusal(rules)}" == `the prefix contains the forbidden fragment "sex"`
}

test "only a fragment that's wholly in the prefix is named, even with a length of 0" {
  badge = Rules {
    length: 0,
    classes: [Class { symbols: ["A"] }],
    prefix: "BADGE",
    forbidden: ["BAD"],
  }

  expect "{refusal(badge)}" == `the prefix contains the forbidden fragment "BAD"`

  across = Rules {
    length: 2,
    classes: [Class { symbols: ["A", "D"] }],
    prefix: "B",
    forbidden: ["BA", "BD"],
  }

  expect "{refusal(across)}" == "no string meets all of the rules"
}

test "rules that allow nothing are refused" {
  digits = Class { symbols: characters("01"), min_count: 3 }
  expect Generator(Rules { length: 2, classes: [digits] }) fails :nothing_allowed
  expect Generator(Rules { length: 2, classes: [] }) fails :nothing_allowed

  runs = Class { ..digits, max_run: 3 }
  expect Generator(Rules { length: 4, classes: [runs] }) fails :nothing_allowed

  empty = Class { symbols: [], min_count: 1 }
  expect Generator(Rules { length: 4, classes: [digits, empty] }) fails :nothing_allowed
}

test "a length of 0 allows nothing if a class has a minimum" {
  class = Class { symbols: ["a"], min_count: 1 }
  expect Generator(Rules { length: 0, classes: [class] }) fails :nothing_allowed
}

test "a prefix that only begins a fragment allows nothing if every symbol would finish it" {
  rules = Rules { length: 1, classes: [Class { symbols: ["D"] }], prefix: "BA", forbidden: ["BAD"] }
  expect Generator(rules) fails :nothing_allowed
  expect strings_in_order(Generator(Rules { ..rules, length: 0 })) == ["BA"]
}

// The order of the reasons.

test "an empty symbol, an empty fragment and two spellings are refused before the prefix" {
  words = Class { symbols: ["car", "carpet", "pets", "s"] }
  rules = Rules { length: 2, classes: [words], prefix: "BAD", forbidden: ["BAD"] }
  expect Generator(rules) fails :ambiguous("carpets")
  expect Generator(Rules { ..rules, forbidden: ["BAD", ""] }) fails :empty_fragment
  expect Generator(Rules { ..rules, classes: [Class { symbols: [""] }] }) fails :empty_symbol
}

test "the other refusals come before an impossible minimum" {
  length = each(2, 1 << 55)
  rules = Rules { ..one_short(["A", "B"], length), prefix: "BAD", forbidden: ["BAD"] }
  expect Generator(rules) fails :fragment_in_prefix("BAD")
  expect Generator(Rules { ..rules, forbidden: [""] }) fails :empty_fragment
  expect Generator(one_short(["A", ""], length)) fails :empty_symbol
  expect Generator(one_short(["car", "carpet", "pets", "s"], length)) fails :ambiguous("carpets")
}
