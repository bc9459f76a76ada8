// The same rules, taken one symbol at a time.

part of validity

// Whether the start of a string has broken no rule so far. It may still be short of a minimum.
pub spec fn is_good_start(rules: Rules, symbols: [Text]) -> Bool {
  last = symbols.last() else return true
  is_good_start(rules, symbols[..symbols.size - 1])
    and rules.lists(last)
    and ends_well(rules, symbols)
}

// Whether the last symbol makes no run too long, and leaves the text without a fragment.
pub spec fn ends_well(rules: Rules, symbols: [Text]) -> Bool {
  (every class in rules.classes { is_within(run_size(class, symbols), class.max_run) })
    and is_within(repeat_size(symbols), rules.max_repeat)
    and is_clean(rules, text_of(rules, symbols))
}

pub spec fn is_within(size: Int, limit: Size?) -> Bool { size <= (limit else size) }

pub spec fn is_clean(rules: Rules, text: [u8]) -> Bool {
  every fragment in rules.forbidden {
    not rules.form_of(text).contains(rules.form_of(fragment.bytes))
  }
}

// How many symbols of the class the string ends with.
pub spec fn run_size(class: Class, symbols: [Text]) -> Int {
  claim 0 <= result <= symbols.size

  last = symbols.last() else return 0
  if class.symbols.has(last) { run_size(class, symbols[..symbols.size - 1]) + 1 } else { 0 }
}

// How many times in a row the last symbol appears.
pub spec fn repeat_size(symbols: [Text]) -> Int {
  claim min(symbols.size, 1) <= result <= symbols.size

  last = symbols.last() else return 0
  earlier = symbols[..symbols.size - 1]
  if earlier.last() == last { repeat_size(earlier) + 1 } else { 1 }
}

// How many more symbols of the class the string needs.
pub spec fn shortfall(class: Class, symbols: [Text]) -> Int {
  max(class.min_count - symbols.count(symbol => class.symbols.has(symbol)), 0)
}

// Whether the symbols make a whole string that meets the rules, given a prefix without a fragment.
pub spec fn is_valid(rules: Rules, symbols: [Text]) -> Bool {
  symbols.size == rules.length
    and is_good_start(rules, symbols)
    and every class in rules.classes { shortfall(class, symbols) == 0 }
}

pub proof fn readings_agree(rules: Rules, symbols: [Text]) {
  claim meets_rules(rules, symbols)
    == (is_clean(rules, rules.prefix.bytes) and is_valid(rules, symbols))

  good_start_keeps_limits(rules, symbols)
}

pub proof fn start_is_good(rules: Rules, symbols: [Text], size: Int) {
  require is_good_start(rules, symbols), 0 <= size <= symbols.size

  claim is_good_start(rules, symbols[..size])

  if size < symbols.size { start_is_good(rules, symbols[..symbols.size - 1], size) }
}

spec fn has_no_run_over(class: Class, symbols: [Text]) -> Bool {
  limit = class.max_run else return true
  every start in 0..symbols.size - limit { not is_run(class, symbols, start, start + limit + 1) }
}

spec fn has_no_repeat_over(most: Size?, symbols: [Text]) -> Bool {
  limit = most else return true
  every start in 0..symbols.size - limit { not is_repeat(symbols, start, start + limit + 1) }
}

proof fn good_start_keeps_limits(rules: Rules, symbols: [Text]) {
  claim (is_clean(rules, rules.prefix.bytes) and is_good_start(rules, symbols))
    == ((every symbol in symbols { rules.lists(symbol) })
      and (every class in rules.classes { has_no_run_over(class, symbols) })
      and has_no_repeat_over(rules.max_repeat, symbols)
      and is_clean(rules, text_of(rules, symbols)))

  if symbols.last() is some(last) {
    earlier = symbols[..symbols.size - 1]
    good_start_keeps_limits(rules, earlier)
    prove every class in rules.classes {
      has_no_run_over(class, symbols)
        == (has_no_run_over(class, earlier) and is_within(run_size(class, symbols), class.max_run))
    } by {
      runs_grow_at_end(class, symbols)
    }

    repeats_grow_at_end(rules.max_repeat, symbols)
    if earlier.size > 0 {
      text_is_utf8(rules, earlier)
      start_is_clean(rules, text_of(rules, earlier), rules.separator.bytes + last.bytes)
    } else {
      start_is_clean(rules, rules.prefix.bytes, last.bytes)
    }
  }
}

proof fn runs_grow_at_end(class: Class, symbols: [Text]) {
  require symbols.size > 0

  claim has_no_run_over(class, symbols)
    == (has_no_run_over(class, symbols[..symbols.size - 1])
      and is_within(run_size(class, symbols), class.max_run))

  if class.max_run is some(limit) { run_size_is_longest(class, symbols, limit + 1) }
}

proof fn run_size_is_longest(class: Class, symbols: [Text], size: Int) {
  require size >= 0

  claim (run_size(class, symbols) >= size)
    == is_run(class, symbols, symbols.size - size, symbols.size)

  if size > 0 and symbols.size > 0 {
    run_size_is_longest(class, symbols[..symbols.size - 1], size - 1)
  }
}

proof fn repeats_grow_at_end(most: Size?, symbols: [Text]) {
  require symbols.size > 0

  claim has_no_repeat_over(most, symbols)
    == (has_no_repeat_over(most, symbols[..symbols.size - 1])
      and is_within(repeat_size(symbols), most))

  if most is some(limit) { repeat_size_is_longest(symbols, limit + 1) }
}

proof fn repeat_size_is_longest(symbols: [Text], size: Int) {
  require size >= 1

  claim (repeat_size(symbols) >= size) == is_repeat(symbols, symbols.size - size, symbols.size)

  if size > 1 and symbols.size > 0 {
    repeat_size_is_longest(symbols[..symbols.size - 1], size - 1)
  }
}

pub proof fn text_is_utf8(rules: Rules, symbols: [Text]) {
  claim is_utf8(text_of(rules, symbols))

  form_in_pieces(rules, rules.prefix.bytes, symbols.join(rules.separator))
}

// A text can be converted to its search form in pieces.
pub proof fn form_in_pieces(rules: Rules, a: [u8], b: [u8]) {
  require is_utf8(a), is_utf8(b)

  claim is_utf8(a + b) and rules.form_of(a + b) == rules.form_of(a) + rules.form_of(b)

  folding_in_pieces(a, b)
}

proof fn folding_in_pieces(a: [u8], b: [u8]) {
  require is_utf8(a), is_utf8(b)

  claim unicode.folded(a + b) == unicode.folded(a) + unicode.folded(b)

  utf8_chars_join(a, b)
}

proof fn start_is_clean(rules: Rules, start: [u8], more: [u8]) {
  require is_utf8(start), is_utf8(more)

  claim if is_clean(rules, start + more) { is_clean(rules, start) }

  form_in_pieces(rules, start, more)
}
