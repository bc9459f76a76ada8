// Helpers that several files of tests use.

import big { Nat }
import random
import randomstrings { Generator, Rules, RulesError }

pub fn nat(number: Size) -> Nat { Nat.from_u64(u64(number)) }

pub fn strings_in_order(generator: Generator) -> List<Text> {
  var found = List<Text>()
  while generator.string_at(nat(found.size)) is some(text) { found.push(text) }
  found
}

pub fn sorted_strings(generator: Generator) -> List<Text> { strings_in_order(generator).sorted() }

pub fn refusal(rules: Rules) -> RulesError {
  _ = Generator(rules) catch reason { return reason }
  panic("the rules were accepted")
}

pub data OutOfBytes {}

// A source of random bytes, which takes them from the end of `supply`.
pub fn next_bytes(edit supply: List<u8>, size: Size) -> List<u8> fails OutOfBytes {
  if supply.size < size { fail OutOfBytes {} }
  supply.split_off(supply.size - size)
}

// Returns from `fewest` to `most` drawn pieces, end to end.
pub fn some_text(edit rng: random.Rng, pieces: [Text], fewest: Size, most: Size) -> Text {
  List.filled_by(rng.between(fewest, most), _ => pieces[rng.below(pieces.size)]).join("")
}
