// Draws codes and passphrases uniformly from all those that meet some rules.

pub module

part campaign, core/proofs/issuing, core/proofs/numbering

import big { Nat }
import unicode
import ./core/alphabet { Alphabet, symbols_at }
import ./core/ambiguity
import ./core/checker { Checker }
import ./core/reader { Reader }
import ./core/remaining as core_remaining { Remaining }
import ./core/risk
import ./core/rules as core_rules
import ./core/sampling
import ./core/states
import ./core/validity { is_clean, is_first_fragment_in, is_valid_spelling, meets_rules, text_of }
import ./core/walks as core_walks { Step, Walks }

pub type Class = core_rules.Class
pub type Rules = core_rules.Rules
pub type SourceError = sampling.SourceError

// Why some rules were refused. If several reasons apply, it's the first of them.
pub type RulesError =
  | empty_symbol
  | empty_fragment
  // Two sequences of symbols spell this text, which would make it likelier than others.
  | ambiguous(Text)
  // The prefix by itself contains this fragment, which is the first such in `forbidden`.
  | fragment_in_prefix(Text)
  | nothing_allowed

RulesError is Shown {
  fn text(self) -> Text {
    match self {
      :empty_symbol => "a class has an empty symbol"
      :empty_fragment => "a forbidden fragment is empty, and every string contains that"
      :ambiguous(text) => "the symbols spell \"{text}\" in two ways, so give the separator a character that's in no symbol"
      :fragment_in_prefix(fragment) => "the prefix contains the forbidden fragment \"{fragment}\""
      :nothing_allowed => "no string meets all of the rules"
    }
  }
}

// A batch was refused, since the rules allow only `total` strings.
pub data TooFewStrings { total: Nat, requested: Size }

TooFewStrings is Shown {
  fn text(self) -> Text {
    "{@requested} strings were requested, but the rules allow only {@total}"
  }
}

// Returns a symbol for each character that a person sees in `text`, so an accent stays with its
// letter.
pub fn characters(text: Str) -> List<Text> {
  unicode.graphemes(text).map(character => copy character)
}

// The strings that meet some rules, counted and ready to be drawn.
pub type Generator { alphabet: Alphabet, walks: Walks, checker: Checker, reader: Reader }
  // Rules that allow nothing never get as far as a draw.
  claim @walks.count() > 0
  // The walks are those of the rules that it was made from.
  claim is_clean(@checker.rules, @checker.rules.prefix.bytes)
    and states.are_walks_of(@walks, @checker.rules, @alphabet)
  claim ambiguity.is_unambiguous(@alphabet.symbols, @checker.rules.separator, @checker.rules.length)
  claim @reader.symbols == @alphabet.symbols and @reader.separator == @checker.rules.separator

// Counts the strings that meet `rules`. This is the slow step, so keep the result for later draws.
pub fn Generator.new(rules: Rules) -> Generator fails RulesError {
  spec listed = rules.classes.flat_map(class => class.symbols)

  claim if succeeds { result.rules() == rules }

  // Rules are only refused for the reason that's given.
  claim (fails :empty_symbol) == rules.classes.any(class => class.symbols.has(""))
  claim if fails :empty_fragment { rules.forbidden.has("") }
  claim if fails :ambiguous(text) {
    ambiguity.is_ambiguous(listed, rules.separator, rules.length, text.bytes)
  }

  claim if fails :fragment_in_prefix(fragment) {
    is_first_fragment_in(rules, rules.prefix.bytes, fragment)
  }

  claim if fails :nothing_allowed {
    every symbols: List<Text> { not meets_rules(rules, symbols) }
  }

  // An impossible minimum is refused before any symbols are grouped, or any strings are counted.
  claim if rules.classes.any(class => class.min_count > rules.length) {
    fails and Alphabet.new never called and Walks.new never called
  }

  // No reason is given in place of an earlier one.
  claim if rules.forbidden.has("") { fails :empty_symbol or fails :empty_fragment }
  claim if fails :fragment_in_prefix(_) or fails :nothing_allowed {
    ambiguity.is_unambiguous(listed, rules.separator, rules.length)
  }

  claim if succeeds or fails :nothing_allowed { is_clean(rules, rules.prefix.bytes) }

  // An empty symbol would make a string shorter than it was meant to be.
  if rules.classes.any(class => class.symbols.has("")) { fail :empty_symbol }
  if rules.forbidden.has("") { fail :empty_fragment }

  if ambiguity.find(rules.classes.flat_map(class => class.symbols), rules.separator, rules.length)
      is some(text) {
    fail :ambiguous(text)
  }

  checker = Checker.new(rules)
  if checker.first_fragment_in(rules.prefix) is some(fragment) {
    fail :fragment_in_prefix(fragment)
  }

  // Counting would find this too, but only after a row for each position.
  if rules.classes.any(class => class.min_count > rules.length) { fail :nothing_allowed }

  alphabet = Alphabet.new(rules)
  prove every symbol in alphabet.symbols { listed.has(symbol) }
  walks = Walks.new(states.graph(rules, alphabet), rules.length)
  prove every symbols: List<Text> {
    if meets_rules(rules, symbols) { walks.count() > 0 }
  } by {
    valid_symbols_are_counted(walks, rules, alphabet, symbols)
  }

  if walks.total().is_zero() { fail :nothing_allowed }

  reader = Reader.new(alphabet.symbols, rules.separator)
  Generator { alphabet, walks, checker, reader }
}

// Returns the exact number of strings that meet the rules.
pub fn Generator.total(self) -> Nat {
  claim result.value() == @count()

  @walks.total()
}

// Returns one of the valid strings, each equally likely if the bytes are fair.
//
// `random_bytes` returns as many bytes as it's asked for, as `size => Random.bytes(size)` does. It
// may be called several times, and if it fails, so does the draw.
pub fn Generator.draw<E>(self, random_bytes: fn(Size) -> List<u8> fails E) -> Text
    fails SourceError | E {
  claim if succeeds { @allows(result) }

  @spell(sampling.below(@total(), random_bytes))
}

// Returns `count` different valid strings. If the bytes are fair, every such batch is equally
// likely, in every order. It knows nothing of earlier batches, so it may share strings with them.
pub fn Generator.draw_batch<E>(
  self,
  count: Size,
  random_bytes: fn(Size) -> List<u8> fails E,
) -> List<Text> fails TooFewStrings | SourceError | E {
  claim if succeeds { result.size == count and result.all_distinct(text => text) }
  claim if succeeds {
    every text in result { @allows(text) }
  }

  // Its strings are those of one shuffle of all the numbers.
  claim sampling.distinct_below.calls.size <= 1
  claim if succeeds {
    last sampling.distinct_below(bound, _, _) returned numbers
      and bound.value() == @count()
      and result.map(text => text.bytes) == numbers.map(number => @text_at(number.value()))
  }

  // A batch is refused exactly when it's too large, and then no number is drawn. proved.stet shows
  // that `random_bytes` isn't called in any other way.
  claim (fails TooFewStrings) == (count > @count())
  claim if count > @count() { sampling.below never called }

  total = @total()
  if total.compare(Nat.from_u64(u64(count))) < 0 { fail TooFewStrings { total, requested: count } }

  batch = sampling.distinct_below(total, count, random_bytes).map(number => @spell(number))
  if Set.of(batch).size != batch.size { panic("two numbers gave the same string") }
  batch
}

// Returns the chance, from 0 to 1, that `count` strings would hold a duplicate if each were drawn
// on its own. One batch never holds any. For several batches, pass their combined size to get an
// upper bound. It's right to about 11 digits, or as many as a float has for so small a risk.
pub fn Generator.collision_risk(self, count: Size) -> F64 {
  claim if count < 2 { result == 0.0 }
  claim if count > @count() { result == 1.0 }

  risk.of_collision(@total(), count)
}

// Returns the string that has this number, or none unless the number is below the total. Each
// string has one number. The order is the same for the same rules, but it isn't alphabetical.
pub fn Generator.string_at(self, number: Nat) -> Text? {
  claim (result is not none) == (number.value() < @count())
  claim if result is some(text) { @allows(text) and text.bytes == @text_at(number.value()) }

  if number.compare(@total()) < 0 { @spell(number) } else { none }
}

// Returns the number that `string_at` has for this text, or none if it isn't a valid string. The
// match is exact, byte for byte, even if the rules ignore the case of fragments.
pub fn Generator.number_of(self, text: Str) -> Nat? {
  claim (result is not none) == @allows(text)
  claim if result is some(number) {
    number.value() < @count() and @text_at(number.value()) == text.bytes
  }

  after_prefix = try text.strip_prefix(@checker.rules.prefix)
  positions = try @reader.split(after_prefix, @walks.length)
  proof reading_decides_text(self, symbols_at(@alphabet.symbols, positions), text, after_prefix)
  walk = try @walks.follow(@alphabet.labels(positions))
  @walks.number_of(walk)
}

fn Generator.spell(self, number: Nat) -> Text {
  proved require number.value() < @count()

  claim @allows(result) and result.bytes == @text_at(number.value())

  walk = @walks.at(number)
  proof number_picks_one_walk(@walks, number.value(), walk)
  symbols = @alphabet.spell(@walks.labels(walk))
  checked = @checker.text_if_valid(symbols)

  // The check is a second line of defense, and never refuses a string.
  prove checked is not none by { every_number_has_a_valid_string(self, number.value()) }
  checked else panic("a walk spelled a string that breaks a rule")
}

// Whether `text` meets the rules that the generator was made from.
pub spec fn Generator.allows(self, text: Str) -> Bool {
  any symbols: List<Text> { is_valid_spelling(@rules(), symbols, text) }
}

// The total, for use in claims.
pub spec fn Generator.count(self) -> Int { @walks.count() }

pub spec fn Generator.rules(self) -> Rules { @checker.rules }

// The string that has this number. core/proofs/numbering.stet shows that each valid one has a
// number.
pub spec fn Generator.text_at(self, number: Int) -> List<u8> {
  text_of(@rules(), @symbols_at(number))
}

pub spec fn Generator.symbols_at(self, number: Int) -> [Text] {
  states.symbols_of(@walks, @alphabet, @walks.numbered(number))
}
