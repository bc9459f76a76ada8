// A slow, plain reading of the rules, which tries every sequence of symbols. It shares no code with
// the package.

import randomstrings { Rules }
import unicode

// Returns the text of each valid sequence of symbols, sorted.
pub fn valid_strings(rules: Rules) -> List<Text> {
  valid = sequences(rules).filter(symbols => is_valid(rules, symbols))
  valid.map(symbols => whole_text(rules, symbols)).sorted()
}

// Returns whether two sequences of symbols, valid or not, have the same text.
pub fn is_ambiguous(rules: Rules) -> Bool {
  texts = all_texts(rules)
  Set.of(texts).size < texts.size
}

// Returns the text of each sequence of symbols, valid or not.
pub fn all_texts(rules: Rules) -> List<Text> {
  sequences(rules).map(symbols => whole_text(rules, symbols))
}

fn whole_text(rules: Rules, symbols: [Text]) -> Text {
  rules.prefix + symbols.join(rules.separator)
}

fn sequences(rules: Rules) -> List<List<Text>> {
  alphabet = Set.of(rules.classes.flat_map(class => class.symbols)).keys()
  var all: List<List<Text>> = [[]]
  for _ in 0..rules.length {
    all = all.flat_map(start => alphabet.map(symbol => start + [symbol]))
  }

  all
}

pub fn is_valid(rules: Rules, symbols: [Text]) -> Bool {
  for class in rules.classes {
    if symbols.count(symbol => class.symbols.has(symbol)) < class.min_count { return false }
    if has_run_over(class.max_run, symbols, run => run.all(symbol => class.symbols.has(symbol))) {
      return false
    }
  }

  if first_fragment_in(rules, whole_text(rules, symbols)) is not none { return false }

  not has_run_over(rules.max_repeat, symbols, run => Set.of(run).size == 1)
}

// Returns the first in the list of the fragments that `text` contains.
pub fn first_fragment_in(rules: Rules, text: Str) -> Text? {
  for fragment in rules.forbidden {
    if text.contains(fragment) { return fragment }
    if rules.ignore_case and unicode.upper(text).contains(unicode.upper(fragment)) {
      return fragment
    }
  }

  none
}

fn has_run_over(limit: Size?, symbols: [Text], is_run: fn([Text]) -> Bool) -> Bool {
  most = limit else return false
  for start in 0..symbols.size - most {
    if is_run(symbols[start..start + most + 1]) { return true }
  }

  false
}
