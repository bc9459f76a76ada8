import big { Nat }
import random
import randomstrings { Campaign, Class, Generator, Rules, TooFewStrings, characters }
import ./helpers { nat, refusal, strings_in_order }
import ./samples { nine, nine_codes }

test "every string begins with the prefix, and keeps its number" (seed: Int) {
  prefix = each("", "Go-")
  generator = nine_codes(prefix)
  codes = nine.map(code => "{prefix}{code}")
  expect strings_in_order(generator) == codes

  var rng = random.new(seed)
  expect codes.has(generator.draw(size => rng.bytes(size)))
  expect generator.draw_batch(9, size => rng.bytes(size)).sorted() == codes.sorted()
  expect generator.draw_batch(10, _ => panic("asked for bytes")) fails TooFewStrings { .. }
}

test "a lookup needs the prefix once, byte for byte" {
  generator = nine_codes("Go-")
  expect generator.number_of("Go-A1") == nat(0)
  expect generator.number_of("Go-21") == nat(8)
  for text in ["A1", "GO-A1", "go-A1", "GoA1", "Go-Go-A1", "Go-AB", "Go-", "G", ""] {
    expect generator.number_of(text) is none
  }
}

test "a campaign takes and gives whole texts" (seed: Int) {
  var campaign = Campaign(nine_codes("Go-"), ["Go-21", "A1", "No-A2", "Go-1B", "Go-21"])
  expect campaign.remaining() == nat(7)
  expect campaign.invalid_entries() == ["A1", "No-A2"]
  expect campaign.is_issued("Go-21")
  expect not campaign.is_issued("21") and not campaign.is_issued("Go-A1")

  var rng = random.new(seed), other = copy campaign
  left: List<Text> = ["Go-A1", "Go-A2", "Go-B1", "Go-1A", "Go-12", "Go-2A", "Go-2B"]
  expect left.has(other.draw(size => rng.bytes(size)))
  expect campaign.draw_batch(7, size => rng.bytes(size)).sorted() == left.sorted()
  expect campaign.remaining() == nat(0)
}

test "a prefix doesn't count toward the length, a minimum or a repeat" {
  generator = nine_codes("1")
  expect generator.total() == nat(9)
  expect generator.number_of("11A") == nat(3)
  expect generator.number_of("112") == nat(5)
  expect generator.number_of(each("1AB", "111", "1A")) is none
}

test "a prefix doesn't count toward a run" {
  letters = Class { symbols: ["A", "B"], max_run: 1 }
  rules = Rules { length: 2, classes: [letters, Class { symbols: ["1"] }], prefix: "AB" }
  expect strings_in_order(Generator(rules)) == ["ABA1", "ABB1", "AB1A", "AB1B", "AB11"]
}

test "a prefix isn't a word, and no separator follows it" {
  words = Class { symbols: ["yo-yo", "t-shirt", "hat"] }
  rules = Rules { length: 2, classes: [words], prefix: "hat-", separator: "-", max_repeat: 1 }
  generator = Generator(rules)
  expect generator.total() == nat(6)
  expect generator.number_of("hat-yo-yo-t-shirt") == nat(0)
  expect generator.number_of("hat-hat-yo-yo") == nat(5)
  expect generator.number_of("hat-yo-yo") is none
  expect Generator(Rules { ..rules, prefix: "my" }).string_at(nat(5)) == "myhat-yo-yo"
}

test "with a length of 0, the prefix is the only string" {
  generator = Generator(Rules { length: 0, classes: [Class { symbols: ["A"] }], prefix: "Été" })
  expect generator.total() == nat(1)
  expect generator.draw(_ => panic("asked for bytes")) == "Été"
  expect generator.number_of("Été") == nat(0)
  expect generator.number_of(each("", "E", "ÉtéA", "E\u{301}te\u{301}")) is none
}

test "a prefix of digits adds nothing to the total" {
  digits = Class { symbols: characters("0123456789") }
  generator = Generator(Rules { length: 40, classes: [digits], prefix: "00" })
  expect generator.total() == Nat.from_u64(10).pow(40)
  expect generator.draw(size => List.filled(size, 0)) == "0".repeat(42)
  expect generator.number_of("0".repeat(42)) == nat(0)
  expect generator.number_of("0".repeat(40)) is none
}

test "a text with two readings is shown without the prefix" {
  words = Class { symbols: ["car", "carpet", "pets", "s"] }
  expect Generator(Rules { length: 2, classes: [words], prefix: "Go-" }) fails :ambiguous("carpets")
}

test "a fragment can't begin in the prefix and end in the symbols" {
  letters = Class { symbols: ["A", "D"] }
  rules = Rules { length: 2, classes: [letters], prefix: "CLUB", forbidden: ["bad"] }
  expect strings_in_order(Generator(rules)) == ["CLUBAA", "CLUBAD", "CLUBDD", "CLUBDA"]

  generator = Generator(Rules { ..rules, ignore_case: true })
  expect strings_in_order(generator) == ["CLUBAA", "CLUBDD", "CLUBDA"]
  expect generator.number_of("CLUBAD") is none

  campaign = Campaign(generator, ["CLUBAD", "CLUBDA"])
  expect campaign.remaining() == nat(2) and campaign.invalid_entries() == ["CLUBAD"]
}

test "a fragment that begins in the prefix can span several symbols, with a limit on repeats" {
  generator = Generator(Rules {
    length: 3,
    classes: [Class { symbols: ["A", "B", "C"] }],
    prefix: "X",
    max_repeat: 1,
    forbidden: ["XBC", "XCAB"],
  })

  expect strings_in_order(generator)
    == ["XABA", "XABC", "XACB", "XACA", "XBAB", "XBAC", "XCBA", "XCBC", "XCAC"]
  expect generator.number_of(each("XBCA", "XCAB")) is none
  expect (generator.collision_risk(2) * 9.0 - 1.0).abs() <= 1e-11
  expect generator.collision_risk(10) == 1.0
}

test "case is ignored in the prefix and across its end, where no separator goes" {
  rules = Rules {
    length: 1,
    classes: [Class { symbols: ["ox", "yak"] }],
    prefix: "ÉTÉ",
    separator: "-",
    forbidden: ["-", "éo"],
  }

  expect strings_in_order(Generator(rules)) == ["ÉTÉox", "ÉTÉyak"]

  any_case = Rules { ..rules, ignore_case: true }
  expect strings_in_order(Generator(any_case)) == ["ÉTÉyak"]
  expect refusal(Rules { ..any_case, forbidden: ["-", "éo", "té"] }) == :fragment_in_prefix("té")
}
