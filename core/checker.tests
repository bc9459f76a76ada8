// The package never gives the checker a bad string, so its refusals are tried here.

fn is_accepted(words: Str) -> Bool {
  letters = Class { symbols: ["a", "b", "c"], max_run: 3 }
  digits = Class { symbols: ["1", "2"], min_count: 2 }
  rules = Rules {
    length: 6,
    classes: [letters, digits],
    separator: "-",
    max_repeat: 2,
    forbidden: ["B-2", "c-c-1"],
    ignore_case: true,
  }

  Checker.new(rules).text_if_valid(words.words().map(word => copy word)) is not none
}

test is_accepted {
  "a a b 1 1 c" => true
  "a a b 1 1"   => false  // It's too short.
  "a a b 1 1 z" => false  // One symbol is in no class.
  "a a b 1 c c" => false  // It has too few digits.
  "1 1 a a b c" => false  // It has four letters in a row.
  "a b c 1 1 1" => false  // It has one digit three times in a row.
  "a a 1 1 b 2" => false  // It ends with a fragment.
  "c c 1 1 a a" => false  // It starts with one.
}

test "the prefix is searched for fragments too" {
  rules = Rules { length: 1, classes: [Class { symbols: ["a", "b"] }], forbidden: ["xa"] }
  expect Checker.new(Rules { ..rules, prefix: "x" }).text_if_valid(["b"]) == "xb"
  expect Checker.new(Rules { ..rules, prefix: "x" }).text_if_valid(["a"]) is none
  expect Checker.new(Rules { ..rules, prefix: "xa" }).text_if_valid(["b"]) is none
}
