// A slow, plain reading of the rules, which tries every sequence of symbols. It shares no code with
// the package.

import randomstrings { Rules }

// Returns the text of each valid sequence of symbols, sorted.
pub fn valid_strings(rules: Rules) -> List<Text> {
  valid = sequences(rules).filter(symbols => is_valid(rules, symbols))
  valid.map(symbols => symbols.join(rules.separator)).sorted()
}

// Returns whether two sequences of symbols, valid or not, have the same text.
pub fn is_ambiguous(rules: Rules) -> Bool {
  texts = sequences(rules).map(symbols => symbols.join(rules.separator))
  Set.of(texts).size < texts.size
}

fn sequences(rules: Rules) -> List<List<Text>> {
  alphabet = Set.of(rules.classes.flat_map(class => class.symbols)).keys()
  var all: List<List<Text>> = [[]]
  for _ in 0..rules.length {
    all = all.flat_map(start => alphabet.map(symbol => start + [symbol]))
  }

  all
}

fn is_valid(rules: Rules, symbols: [Text]) -> Bool {
  for class in rules.classes {
    if symbols.count(symbol => class.symbols.has(symbol)) < class.min_count { return false }
  }

  true
}
