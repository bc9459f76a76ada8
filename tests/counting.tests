import big { Nat }
import random
import randomstrings { Class, Generator, Rules, RulesError, characters }
import ./helpers { some_text, strings_in_order }
import ./model

fn all_strings(generator: Generator) -> List<Text> { strings_in_order(generator).sorted() }

fn expect_model_agrees(rules: Rules) {
  valid = model.valid_strings(rules)
  if model.is_ambiguous(rules) {
    expect Generator(rules) fails :ambiguous(_)
  } else if model.first_fragment_in(rules, rules.prefix) is some(fragment) {
    expect Generator(rules) fails RulesError.fragment_in_prefix(fragment)
  } else if valid.is_empty() {
    expect Generator(rules) fails :nothing_allowed
  } else {
    generator = Generator(rules)
    expect generator.total() == Nat.from_u64(u64(valid.size))
    expect all_strings(generator) == valid
    expect_lookups_agree(generator, rules, Set.of(valid))
  }
}

// Looks up every sequence of symbols, and some near misses.
fn expect_lookups_agree(generator: Generator, rules: Rules, valid: Set<Text>) {
  for spelled in model.all_texts(rules) {
    cut = spelled.first_bytes(max(spelled.size - 1, 0))
    bare = spelled.trim_prefix(rules.prefix)
    for text in [spelled, "{cut}", "{bare}", "a{spelled}", "{spelled}-", spelled.upper_ascii()] {
      number = generator.number_of(text)
      expect (number is not none) == valid.has(text)
      if number is some(found) { expect generator.string_at(found) == text }
    }
  }
}

// The classes often overlap, and list a symbol twice.
fn small_rules(edit rng: random.Rng, symbols: [Text]) -> Rules {
  classes = List.filled_by(rng.between(1, 3), _ => Class {
    symbols: List.filled_by(rng.between(1, 4), _ => symbols[rng.below(symbols.size)]),
    min_count: rng.below(3),
    max_run: small_limit(edit rng),
  })

  Rules { length: rng.between(1, 5), classes, max_repeat: small_limit(edit rng) }
}

// Adds a few short fragments, which are made of `letters`.
fn with_fragments(edit rng: random.Rng, rules: Rules, letters: [Text]) -> Rules {
  forbidden = List.filled_by(rng.between(1, 4), _ => some_text(edit rng, letters, 2, 4))
  Rules { ..rules, forbidden, ignore_case: rng.chance(0.5) }
}

fn small_limit(edit rng: random.Rng) -> Size? {
  limits: [Size?; 12] = [none, none, none, none, none, 0, 1, 1, 2, 2, 3, 4]
  limits[rng.below(limits.size)]
}

test "each valid code has one number, and nothing else has any" (seed: Int) {
  var rng = random.new(seed)
  for _ in 0..5 {
    expect_model_agrees(small_rules(edit rng, characters("abcé")))
  }
}

test "each valid passphrase has one number, and nothing else has any" (seed: Int) {
  var rng = random.new(seed)
  for separator in ["", "-", "a", "--"] {
    rules = small_rules(edit rng, ["a", "b", "ab", "ba", "a-b", "b-", "bé"])
    expect_model_agrees(Rules { ..rules, separator })
  }
}

test "codes with forbidden fragments agree with the model" (seed: Int) {
  var rng = random.new(seed)
  for _ in 0..5 {
    rules = small_rules(edit rng, characters("aAbéÉ"))
    expect_model_agrees(with_fragments(edit rng, rules, characters("aAbé")))
  }
}

test "passphrases with forbidden fragments agree with the model" (seed: Int) {
  var rng = random.new(seed)
  for separator in ["", "-", "A", "-a"] {
    rules = Rules { ..small_rules(edit rng, ["a", "b", "ab", "Ba", "a-b", "bb", "c"]), separator }
    expect_model_agrees(with_fragments(edit rng, rules, characters("ab-")))
  }
}

// The strings that a prefix leaves are also in the order that they have without it.
fn expect_prefix_agrees(plain: Rules, prefix: Str) {
  rules = Rules { ..plain, prefix }
  expect_model_agrees(rules)

  generator = Generator(rules) catch _ { return }
  found = strings_in_order(generator)
  valid = Set.of(found)
  prefixed = strings_in_order(Generator(plain)).map(text => "{prefix}{text}")
  expect found == prefixed.filter(text => valid.has(text))
}

// Adds fragments that begin in the prefix, and go on as some string might.
fn with_fragments_across(edit rng: random.Rng, rules: Rules, prefix: [Text]) -> Rules {
  symbols = rules.classes.flat_map(class => class.symbols)
  across = List.filled_by(rng.between(1, 3), _ => {
    start = List.filled_by(rng.between(1, 4), _ => symbols[rng.below(symbols.size)])
    rest = characters(start.join(rules.separator))
    prefix[rng.below(prefix.size)..].join("") + rest[..rng.between(1, rest.size)].join("")
  })

  Rules { ..rules, forbidden: rules.forbidden + across }
}

test "strings with a prefix and fragments agree with the model, and keep their order" (seed: Int) {
  set_time_limit(120s)

  var rng = random.new(seed)
  letters = characters("abÉ-#")
  words: List<Text> = ["a", "b", "ab", "Ba", "a-b", "c"]
  for (symbols, separator) in [(characters("aAbéÉ"), ""), (words, ""), (words, "-")] {
    prefix = List.filled_by(rng.between(1, 3), _ => letters[rng.below(letters.size)])

    // One class makes large groups, whose labels are traded after each symbol.
    one_class = Rules {
      length: rng.below(5),
      classes: [Class { symbols: rng.sample(symbols, 3) }],
      max_repeat: small_limit(edit rng),
    }

    for shape in [one_class, small_rules(edit rng, symbols)] {
      rules = with_fragments(edit rng, Rules { ..shape, separator }, letters)
      expect_prefix_agrees(with_fragments_across(edit rng, rules, prefix), prefix.join(""))
    }
  }
}

// The limits and the fragments are longer too.
fn long_rules(edit rng: random.Rng, symbols: [Text], length: Size) -> Rules {
  classes = List.filled_by(rng.between(2, 3), _ => Class {
    symbols: rng.sample(symbols, rng.between(1, symbols.size)),
    min_count: rng.below(length / 2),
    max_run: if rng.chance(0.5) { rng.between(2, length + 1) } else { none },
  })

  forbidden = List.filled_by(rng.below(5), _ => some_text(edit rng, symbols, 3, 8))
  max_repeat: Size? = if rng.chance(0.5) { rng.between(1, length + 1) } else { none }
  Rules { length, classes, max_repeat, forbidden }
}

test "longer codes of two symbols agree with the model" (seed: Int) {
  set_time_limit(120s)

  var rng = random.new(seed)
  expect_model_agrees(long_rules(edit rng, characters("ab"), rng.between(6, 10)))
}

// The proofs are about calls that return, so this looks for a panic where the model can't go.
test "the first, the last and some drawn strings of long rules are valid" (seed: Int) {
  set_time_limit(120s)

  var rng = random.new(seed)
  rules = long_rules(edit rng, characters("abcdefé1"), rng.between(11, 18))
  generator = Generator(rules) catch :nothing_allowed { return }
  last = generator.total().checked_sub(Nat.from_u64(1)) else panic("the total is 0")
  var found = List.filled_by(10, _ => generator.draw(size => rng.bytes(size)))
  for number in [Nat.zero(), last] { found.push(generator.string_at(number) else "") }

  expect found.all(
    text => text.char_count() == rules.length and model.is_valid(rules, characters(text))
  )

  for text in found {
    expect generator.number_of(text) is some(number) and generator.string_at(number) == text
  }
}

test "a fragment is found across words, and no separator follows the last word" {
  words = Class { symbols: ["ox", "yak"] }
  rules = Rules { length: 2, classes: [words], separator: "-" }
  expect all_strings(Generator(Rules { ..rules, forbidden: ["x-y"] }))
    == ["ox-ox", "yak-ox", "yak-yak"]
  expect all_strings(Generator(Rules { ..rules, forbidden: ["x-"] })) == ["yak-ox", "yak-yak"]
  expect Generator(Rules { ..rules, forbidden: ["-"] }) fails :nothing_allowed
}

test "a fragment's case matters unless it's ignored" {
  rules = Rules { length: 2, classes: [Class { symbols: characters("NO") }], forbidden: ["no"] }
  expect all_strings(Generator(rules)) == ["NN", "NO", "ON", "OO"]
  expect all_strings(Generator(Rules { ..rules, ignore_case: true })) == ["NN", "ON", "OO"]
}

fn is_forbidden(symbol: Text, fragment: Text, ignore_case: Bool) -> Bool {
  rules = Rules {
    length: 1,
    classes: [Class { symbols: [symbol] }],
    forbidden: [fragment],
    ignore_case,
  }

  _ = Generator(rules) catch :nothing_allowed { return true }
  false
}

test is_forbidden {
  "ΟΔΟΣ", "οδος", true     => true  // Sigma has two lower cases.
  "\u{212a}m", "KM", true  => true  // The kelvin sign is longer than the letter that it folds to.
  "\u{212a}m", "Km", false => false
  "ß", "ss", true          => false
  "KIZ", "kız", true       => false  // Only Turkish and its kin pair I with a dotless ı.
  "é", "e\u{301}", true    => false
  "e\u{301}", "é", false   => false
}

test "a composed letter and one with a combining accent are two symbols" {
  rules = Rules { length: 2, classes: [Class { symbols: ["é", "e\u{301}"] }], max_repeat: 1 }
  expect all_strings(Generator(rules)) == ["e\u{301}é", "ée\u{301}"]
}

test "the number of long strings without 11 is a Fibonacci number" {
  rules = Rules { length: 200, classes: [Class { symbols: characters("01") }], forbidden: ["11"] }
  expect "{Generator(rules).total()}" == "734544867157818093234908902110449296423351"
}

test "a count too large for a machine word is exact" {
  letters = Class { symbols: characters("abcdefghijklmnopqrstuvwxyz"), min_count: 1 }
  digits = Class { symbols: characters("0123456789"), min_count: 1 }

  // This is 36^30 - 26^30 - 10^30.
  total = Generator(Rules { length: 30, classes: [letters, digits] }).total()
  expect "{total}" == "48870864781787971743403493652744987894140108800"
}

test "limits on runs and on repeats hold together" {
  letters = Class { symbols: characters("abc"), max_run: each(1..5) }
  digits = Class { symbols: characters("12"), min_count: 2, max_run: 2 }
  expect_model_agrees(Rules { length: 5, classes: [letters, digits], max_repeat: each(1..3) })
}

test "a long word list with a limit on repeats is counted exactly" {
  words = Class { symbols: List.filled_by(7776, n => "w{n}") }
  generator = Generator(Rules { length: 6, classes: [words], separator: " ", max_repeat: 1 })
  expect generator.total() == Nat.from_u64(7775).pow(5).mul(Nat.from_u64(7776))
}

test "a class with a run of 0 removes its symbols from the others" {
  look_alikes = Class { symbols: characters("0O"), max_run: 0 }
  rules = Rules { length: 1, classes: [Class { symbols: characters("0O2A") }, look_alikes] }
  expect all_strings(Generator(rules)) == ["2", "A"]
}

test "rules that allow nothing are refused" {
  digits = Class { symbols: characters("01"), min_count: 3 }
  expect Generator(Rules { length: 2, classes: [digits] }) fails :nothing_allowed
  expect Generator(Rules { length: 2, classes: [] }) fails :nothing_allowed

  runs = Class { ..digits, max_run: 3 }
  expect Generator(Rules { length: 4, classes: [runs] }) fails :nothing_allowed

  empty = Class { symbols: [], min_count: 1 }
  expect Generator(Rules { length: 4, classes: [digits, empty] }) fails :nothing_allowed
}

test "minimum counts that can't fit are refused without a search of their combinations" {
  classes = List.filled_by(40, at => Class { symbols: ["<{at}>"], min_count: 1 })
  expect Generator(Rules { length: 39, classes }) fails :nothing_allowed

  huge = List.filled(200, Class { symbols: ["a"], min_count: 1 << 56 })
  expect Generator(Rules { length: 9, classes: huge }) fails :nothing_allowed
}

test "an empty symbol is refused" {
  expect Generator(Rules { length: 2, classes: [Class { symbols: ["a", ""] }] }) fails :empty_symbol
}

test "an empty fragment is refused" {
  rules = Rules { length: 2, classes: [Class { symbols: ["a"] }], forbidden: ["b", ""] }
  expect Generator(rules) fails :empty_fragment
}

test "a length of 0 allows just the empty string" {
  expect all_strings(Generator(Rules { length: 0, classes: [Class { symbols: ["a"] }] })) == [""]
}

test "a length of 0 allows nothing if a class has a minimum" {
  class = Class { symbols: ["a"], min_count: 1 }
  expect Generator(Rules { length: 0, classes: [class] }) fails :nothing_allowed
}

test "a character keeps its accent" { expect characters("ae\u{301}ß") == ["a", "e\u{301}", "ß"] }
