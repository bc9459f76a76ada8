// Compares the package's totals, strings, lookups and refusals with those of the model.

import big { Nat }
import random
import randomstrings { Class, Generator, Rules, RulesError, characters }
import ./drawn_rules { long_rules, small_limit, small_rules, with_fragments, with_fragments_across }
import ./helpers { sorted_strings, strings_in_order }
import ./model

fn expect_model_agrees(rules: Rules) {
  valid = model.valid_strings(rules)
  if model.is_ambiguous(rules) {
    expect Generator(rules) fails :ambiguous(_)
  } else if model.first_fragment_in(rules, rules.prefix) is some(fragment) {
    expect Generator(rules) fails RulesError.fragment_in_prefix(fragment)
  } else if valid.is_empty() {
    expect Generator(rules) fails :nothing_allowed
  } else {
    generator = Generator(rules)
    expect generator.total() == Nat.from_u64(u64(valid.size))
    expect sorted_strings(generator) == valid
    expect_lookups_agree(generator, rules, Set.of(valid))
  }
}

// Looks up every sequence of symbols, and some near misses.
fn expect_lookups_agree(generator: Generator, rules: Rules, valid: Set<Text>) {
  for spelled in model.all_texts(rules) {
    cut = spelled.first_bytes(max(spelled.size - 1, 0))
    bare = spelled.trim_prefix(rules.prefix)
    for text in [spelled, "{cut}", "{bare}", "a{spelled}", "{spelled}-", spelled.upper_ascii()] {
      number = generator.number_of(text)
      expect (number is not none) == valid.has(text)
      if number is some(found) { expect generator.string_at(found) == text }
    }
  }
}

test "each valid code has one number, and nothing else has any" (seed: Int) {
  var rng = random.new(seed)
  for _ in 0..5 {
    expect_model_agrees(small_rules(edit rng, characters("abcé")))
  }
}

test "each valid passphrase has one number, and nothing else has any" (seed: Int) {
  var rng = random.new(seed)
  for separator in ["", "-", "a", "--"] {
    rules = small_rules(edit rng, ["a", "b", "ab", "ba", "a-b", "b-", "bé"])
    expect_model_agrees(Rules { ..rules, separator })
  }
}

test "codes with forbidden fragments agree with the model" (seed: Int) {
  var rng = random.new(seed)
  for _ in 0..5 {
    rules = small_rules(edit rng, characters("aAbéÉ"))
    expect_model_agrees(with_fragments(edit rng, rules, characters("aAbé")))
  }
}

test "passphrases with forbidden fragments agree with the model" (seed: Int) {
  var rng = random.new(seed)
  for separator in ["", "-", "A", "-a"] {
    rules = Rules { ..small_rules(edit rng, ["a", "b", "ab", "Ba", "a-b", "bb", "c"]), separator }
    expect_model_agrees(with_fragments(edit rng, rules, characters("ab-")))
  }
}

test "limits on runs and on repeats hold together" {
  letters = Class { symbols: characters("abc"), max_run: each(1..5) }
  digits = Class { symbols: characters("12"), min_count: 2, max_run: 2 }
  expect_model_agrees(Rules { length: 5, classes: [letters, digits], max_repeat: each(1..3) })
}

// The strings that a prefix leaves are also in the order that they have without it.
fn expect_prefix_agrees(plain: Rules, prefix: Str) {
  rules = Rules { ..plain, prefix }
  expect_model_agrees(rules)

  generator = Generator(rules) catch _ { return }
  found = strings_in_order(generator)
  valid = Set.of(found)
  prefixed = strings_in_order(Generator(plain)).map(text => "{prefix}{text}")
  expect found == prefixed.filter(text => valid.has(text))
}

test "strings with a prefix and fragments agree with the model, and keep their order" (seed: Int) {
  set_time_limit(120s)

  var rng = random.new(seed)
  letters = characters("abÉ-#")
  words: List<Text> = ["a", "b", "ab", "Ba", "a-b", "c"]
  for (symbols, separator) in [(characters("aAbéÉ"), ""), (words, ""), (words, "-")] {
    prefix = List.filled_by(rng.between(1, 3), _ => letters[rng.below(letters.size)])

    // One class makes large groups, whose labels are traded after each symbol.
    one_class = Rules {
      length: rng.below(5),
      classes: [Class { symbols: rng.sample(symbols, 3) }],
      max_repeat: small_limit(edit rng),
    }

    for shape in [one_class, small_rules(edit rng, symbols)] {
      rules = with_fragments(edit rng, Rules { ..shape, separator }, letters)
      expect_prefix_agrees(with_fragments_across(edit rng, rules, prefix), prefix.join(""))
    }
  }
}

test "longer codes of two symbols agree with the model" (seed: Int) {
  set_time_limit(120s)

  var rng = random.new(seed)
  expect_model_agrees(long_rules(edit rng, characters("ab"), rng.between(6, 10)))
}

// The proofs are about calls that return, so this looks for a panic where the model can't go.
test "the first, the last and some drawn strings of long rules are valid" (seed: Int) {
  set_time_limit(120s)

  var rng = random.new(seed)
  rules = long_rules(edit rng, characters("abcdefé1"), rng.between(11, 18))
  generator = Generator(rules) catch :nothing_allowed { return }
  last = generator.total().checked_sub(Nat.from_u64(1)) else panic("the total is 0")
  var found = List.filled_by(10, _ => generator.draw(size => rng.bytes(size)))
  for number in [Nat.zero(), last] { found.push(generator.string_at(number) else "") }

  expect found.all(
    text => text.char_count() == rules.length and model.is_valid(rules, characters(text))
  )

  for text in found {
    expect generator.number_of(text) is some(number) and generator.string_at(number) == text
  }
}
