// Checks a finished string against the rules as the user wrote them. It knows nothing of groups,
// states or counts, so a bug in those can't let a bad string out.

import ./rules { Class, Rules }
import ./validity {
  is_clean, is_first_fragment_in, is_repeat, is_run, is_valid_spelling, meets_class, meets_rules,
}

// `members` has the symbols of each class. `fragments` has each forbidden one in its search form.
pub type Checker {
  pub readonly rules: Rules,
  members: List<Set<Text>>,
  fragments: Set<List<u8>>,
  fragment_sizes: Set<Size>,
}
  claim @members.size == @rules.classes.size
  claim every at, class in @rules.classes {
    every symbol: Text { @members[at].has(symbol) == class.symbols.has(symbol) }
  }
  claim every fragment in @rules.forbidden {
    any searched in @fragments { searched == @rules.form_of(fragment.bytes) }
  }
  claim every searched in @fragments {
    any fragment in @rules.forbidden { searched == @rules.form_of(fragment.bytes) }
  }
  claim every fragment in @fragments { @fragment_sizes.has(fragment.size) }

pub fn Checker.new(take rules: Rules) -> Checker {
  claim result.rules == old rules

  // This isn't a `map`, which takes too long to prove (MAINTAINING.md, "Importers").
  var members = List<Set<Text>>()
  for done, class in rules.classes {
    invariant members.size == done and every at, listed in rules.classes[..done] {
      every symbol: Text { members[at].has(symbol) == listed.symbols.has(symbol) }
    }

    members.push(Set.of(class.symbols))
  }

  fragments = rules.forbidden.map(fragment => rules.search_form(fragment).into_bytes())
  fragment_sizes = Set<Size>.of(fragments.map(fragment => fragment.size))
  Checker { rules, members, fragments: Set.of(fragments), fragment_sizes }
}

// Returns the text of `symbols`, or none if they break a rule.
pub fn Checker.text_if_valid(self, symbols: [Text]) -> Text? {
  claim if result is some(text) { is_valid_spelling(@rules, symbols, text) }
  claim if result is none { not meets_rules(@rules, symbols) }

  if symbols.size != @rules.length { return none }
  if not symbols.all(symbol => @members.any(members => members.has(symbol))) { return none }

  for at, class in @rules.classes {
    invariant every done in @rules.classes[..at] { meets_class(done, symbols) }

    if not fits_class(class, @members[at], symbols) { return none }
  }

  if @rules.max_repeat is some(limit) and has_repeat_over(limit, symbols) { return none }

  var text = symbols.join(@rules.separator)
  text.insert(0, @rules.prefix)
  if @has_fragment(text) { none } else { text }
}

// Returns the first of the rules' fragments that's in `text`, as the user wrote it.
pub fn Checker.first_fragment_in(self, text: Str) -> Text? {
  claim (result is none) == is_clean(@rules, text.bytes)
  claim if result is some(fragment) { is_first_fragment_in(@rules, text.bytes, fragment) }

  // This is quicker than a search for each fragment, if the text is long.
  if not @has_fragment(text) { return none }

  searched = @rules.search_form(text)
  for at, fragment in @rules.forbidden {
    invariant every earlier in @rules.forbidden[..at] {
      not searched.bytes.contains(@rules.form_of(earlier.bytes))
    }

    if searched.contains(@rules.search_form(fragment)) { return fragment }
  }

  none
}

fn Checker.has_fragment(self, text: Str) -> Bool {
  claim result == not is_clean(@rules, text.bytes)

  searched = @rules.search_form(text)
  @fragment_sizes.any(size => @has_fragment_of_size(searched.bytes, size))
}

fn fits_class(class: Class, members: Set<Text>, symbols: [Text]) -> Bool {
  proved require every symbol: Text { members.has(symbol) == class.symbols.has(symbol) }

  claim result == meets_class(class, symbols)

  var count = 0, run_start = 0
  for at, symbol in symbols {
    invariant 0 <= run_start <= at
      and (run_start == 0 or not class.symbols.has(symbols[run_start - 1]))
    invariant is_run(class, symbols, run_start, at)
    invariant if class.max_run is some(limit) {
      every start in 0..at - limit { not is_run(class, symbols, start, start + limit + 1) }
    }

    if not members.has(symbol) {
      run_start = at + 1
      continue
    }

    count += 1
    if class.max_run is some(limit) and at + 1 - run_start > limit { return false }
  }

  count >= class.min_count
}

fn has_repeat_over(limit: Size, symbols: [Text]) -> Bool {
  claim result
    == any start in 0..symbols.size - limit { is_repeat(symbols, start, start + limit + 1) }

  var run_start = 0
  for at, symbol in symbols {
    invariant 0 <= run_start <= at and is_repeat(symbols, run_start, at)

    if at > 0 and symbol != symbols[at - 1] { run_start = at }
    if at + 1 - run_start > limit { return true }
  }

  false
}

// Takes the same time for any number of fragments of one size.
fn Checker.has_fragment_of_size(self, text: [u8], size: Size) -> Bool {
  claim if not result {
    every fragment in @fragments {
      if fragment.size == size { not text.contains(fragment) }
    }
  }

  claim if result {
    any fragment in @fragments { text.contains(fragment) }
  }

  for at in 0..text.size - size + 1 {
    invariant every fragment in @fragments {
      if fragment.size == size {
        every start in 0..at { not appears_at(text, fragment, start) }
      }
    }

    if @fragments.has(text[at..at + size]) { return true }
  }

  false
}
