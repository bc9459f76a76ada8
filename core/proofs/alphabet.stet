// Why an alphabet has each symbol once, in a group with others that the rules treat the same way.

part of alphabet

// Classes.

pub spec fn are_memberships(rules: Rules, symbol: Text, is_in: [Bool]) -> Bool {
  is_in.size == rules.classes.size
    and every at, class in rules.classes { is_in[at] == class.symbols.has(symbol) }
}

// Whether the class at `at` has the symbol, counting only the classes before `done` and the first
// `count` symbols of that one.
spec fn is_noted(rules: Rules, symbol: Text, at: Int, done: Int, count: Int) -> Bool {
  rules.classes.get(at) is some(class) and any position, listed in class.symbols {
    listed == symbol and (at < done or (at == done and position < count))
  }
}

spec fn has_memberships_up_to(
  rules: Rules,
  classes_of: Map<Text, List<Bool>>,
  done: Int,
  count: Int,
) -> Bool {
  (every at, class in rules.classes {
    every position, symbol in class.symbols {
      if at < done or (at == done and position < count) { classes_of.has(symbol) }
    }
  })
    and every symbol, is_in in classes_of {
      rules.lists(symbol)
        and is_in.size == rules.classes.size
        and every at in 0..is_in.size { is_in[at] == is_noted(rules, symbol, at, done, count) }
    }
}

spec fn shares_classes(rules: Rules, classes_of: Map<Text, List<Bool>>, members: [Symbol]) -> Bool {
  members.size > 0 and every symbol in members {
    symbol.search_form.bytes == rules.form_of(symbol.text.bytes)
      and classes_of.has(symbol.text)
      and classes_of.get(symbol.text) == classes_of.get(members[0].text)
  }
}

// Splitting neither loses a symbol nor repeats one.

spec fn copies(group: [Symbol], text: Text) -> Int { group.sum(symbol => Int(symbol.text == text)) }

spec fn all_copies(groups: [List<Symbol>], text: Text) -> Int {
  groups.sum(group => copies(group, text))
}

// Whether `parts` come from splitting `groups`.
spec fn refines(parts: [List<Symbol>], groups: [List<Symbol>]) -> Bool {
  (every text: Text { all_copies(parts, text) == all_copies(groups, text) })
    and every part in parts {
      part.size > 0 and any group in groups { is_part_of(part, group) }
    }
}

spec fn is_part_of(part: [Symbol], group: [Symbol]) -> Bool {
  every symbol in part { group.has(symbol) }
}

proof fn grouping_keeps_copies<K: Key>(
  symbols: [Symbol],
  groups: Map<K, List<Symbol>>,
  key: fn(Symbol) -> K,
) {
  require every symbol in symbols { groups.has(key(symbol)) }
  require every name, group in groups {
    identical(group, symbols.filter(symbol => key(symbol) == name))
  }

  claim every text: Text { all_copies(groups.values(), text) == copies(symbols, text) } by {
    sum_by_groups(symbols, key, groups, symbol => Int(symbol.text == text))
  }
}

proof fn distinct_has_one_copy(symbols: [Symbol], text: Text) {
  require symbols.all_distinct(symbol => symbol.text)

  claim copies(symbols, text) == Int(any symbol in symbols { symbol.text == text })

  if symbols.size > 0 { distinct_has_one_copy(symbols[..symbols.size - 1], text) }
}

proof fn one_copy_is_distinct(rules: Rules, symbols: [Text]) {
  require every symbol in symbols { symbols.count_of(symbol) == Int(rules.lists(symbol)) }
  require every class in rules.classes {
    every symbol in class.symbols { symbols.count_of(symbol) == 1 }
  }

  claim symbols.all_distinct(symbol => symbol)
  claim every symbol in symbols { rules.lists(symbol) }
  claim every class in rules.classes {
    every symbol in class.symbols { symbols.has(symbol) }
  }

  // A symbol that's there has a copy.
  prove every symbol in symbols { symbols.count_of(symbol) == 1 } by {
    // This shortens the proof (MAINTAINING.md, "Importers").
    count_of_positive(symbols, symbol)
  }

  // One that was there twice would have two.
  prove every i in 0..symbols.size {
    every j in 0..i { symbols[i] != symbols[j] }
  } by {
    // This shortens the proof (MAINTAINING.md, "Importers").
    if symbols[i] == symbols[j] { repeat_has_two_copies(symbols, j, i) }
  }
}

proof fn repeat_has_two_copies(symbols: [Text], first: Int, second: Int) {
  require 0 <= first < second < symbols.size, symbols[first] == symbols[second]

  claim symbols.count_of(symbols[first]) >= 2

  // Each side of `second` has one.
  prove symbols.count_of(symbols[first]) >= 2 by {
    // Pruning drops these steps, but they shorten the proof (MAINTAINING.md, "Importers").
    (before, after) = (symbols[..second], symbols[second..])
    prove before[first] == symbols[first] and after[0] == symbols[first]
    count_of_positive(before, symbols[first])
    count_of_positive(after, symbols[first])
    count_of_concat(before, after, symbols[first])
    prove before + after == symbols
  }
}

// Fragments.

spec fn Filter.is_for(self, rules: Rules) -> Bool {
  @matcher.is_ready()
    and @separator.bytes == rules.form_of(rules.separator.bytes)
    and @matcher.fragments.size == rules.forbidden.size
    and every at, fragment in rules.forbidden {
      @matcher.fragments[at].bytes == rules.form_of(fragment.bytes)
    }
}

spec fn Filter.admits(self, ending: List<u8>?, form: [u8]) -> Bool {
  extended(@matcher.fragments, ending, form) is not none
}

spec fn Filter.past(self, ending: List<u8>?, form: [u8]) -> List<u8>? {
  extended(@matcher.fragments, extended(@matcher.fragments, ending, form), @separator.bytes)
}

spec fn Filter.has_effect(self, context: Int, form: [u8], effect: Context?) -> Bool {
  ending = @matcher.meaning(context)
  next = effect else return not @admits(ending, form)
  @admits(ending, form) and @matcher.knows(next) and @matcher.meaning(next) == @past(ending, form)
}

spec fn Filter.has_met(self, ending: List<u8>?) -> Bool {
  any context in @met { @matcher.meaning(context) == ending }
}

// Whether two search forms have the same effect on a context, which leads to one that's been met.
spec fn Filter.are_alike_at(self, context: Int, a: [u8], b: [u8]) -> Bool {
  ending = @matcher.meaning(context)
  @admits(ending, a) == @admits(ending, b)
    and (not @admits(ending, a)
      or (@past(ending, a) == @past(ending, b) and @has_met(@past(ending, a))))
}

spec fn Filter.is_uniform(self, group: [Symbol]) -> Bool {
  every symbol in group {
    every context in @met {
      @are_alike_at(context, symbol.search_form.bytes, group[0].search_form.bytes)
    }
  }
}

// Whether all of the group has one effect on the context, which leads to one that's been seen.
spec fn Filter.is_split_for(self, group: [Symbol], context: Int, seen: Set<Context>) -> Bool {
  (every symbol in group { @has_effect(context, symbol.search_form.bytes, none) })
    or any next in seen {
      every symbol in group { @has_effect(context, symbol.search_form.bytes, next) }
    }
}

proof fn parts_stay_split(
  filter: Filter,
  parts: [List<Symbol>],
  groups: [List<Symbol>],
  was_seen: Set<Context>,
  seen: Set<Context>,
) {
  require refines(parts, groups), every context in was_seen { seen.has(context) }
  require every group in groups {
    every done in filter.met { filter.is_split_for(group, done, was_seen) }
  }

  claim every part in parts {
    every done in filter.met { filter.is_split_for(part, done, seen) }
  }
}

// Contexts are only added, and each new one waits its turn.
spec fn is_search_step(
  was_seen: Set<Context>,
  was_waiting: [Context],
  seen: Set<Context>,
  waiting: [Context],
) -> Bool {
  (every context in was_seen { seen.has(context) })
    and (every context in was_waiting { waiting.has(context) })
    and (every context in waiting { seen.has(context) })
    and every context in seen { was_seen.has(context) or waiting.has(context) }
}

// Labels.

// The groups take up the labels in order, with no gaps.
spec fn is_laid_out(groups: [Group], group_starts: [Size]) -> Bool {
  group_starts.size == labels_before(groups, groups.size) and every at, group in groups {
    group.size > 0
      and group.start == labels_before(groups, at)
      and group.start + group.size <= group_starts.size
      and every label in group.start..group.start + group.size {
        group_starts[label] == group.start
      }
  }
}

// How many labels the first `count` groups have.
pub spec fn labels_before(groups: [Group], count: Int) -> Int {
  if groups.get(count - 1) is some(group) { group.start + group.size } else { 0 }
}

// Whether the group's `is_in` and `sample` speak for each of its symbols.
spec fn Filter.fits_group(self, rules: Rules, symbols: [Text], group: Group) -> Bool {
  group.start + group.size <= symbols.size
    and every label in group.start..group.start + group.size {
      are_memberships(rules, symbols[label], group.is_in) and every context in @met {
        @are_alike_at(context, rules.form_of(symbols[label].bytes), group.sample.bytes)
      }
    }
}

pub proof fn label_has_a_group(alphabet: Alphabet, rules: Rules, label: Int) {
  require alphabet.fits(rules), 0 <= label < alphabet.symbols.size

  claim any group in alphabet.groups { group.has(label) }

  label_is_in_first_groups(alphabet.groups, alphabet.group_starts, alphabet.groups.size, label)
}

proof fn label_is_in_first_groups(groups: [Group], group_starts: [Size], count: Int, label: Int) {
  require is_laid_out(groups, group_starts), 0 <= count <= groups.size
  require 0 <= label < labels_before(groups, count)

  claim any group in groups { group.has(label) }

  if not groups[count - 1].has(label) {
    label_is_in_first_groups(groups, group_starts, count - 1, label)
  }
}

// After any start, the labels and the symbols match one to one.

pub proof fn label_names_a_symbol(alphabet: Alphabet, rules: Rules, earlier: [Text], label: Int) {
  require alphabet.fits(rules), is_good_start(rules, earlier), 0 <= label < alphabet.symbols.size

  claim rules.lists(alphabet.symbol_for(earlier, label))
  claim alphabet.label_for(earlier, alphabet.symbol_for(earlier, label)) == label

  if earlier.last() is some(last) {
    label_has_a_group(alphabet, rules, alphabet.position_of(last))
  }
}

pub proof fn symbol_has_a_label(alphabet: Alphabet, rules: Rules, earlier: [Text], symbol: Text) {
  require alphabet.fits(rules), rules.lists(symbol)
  require if earlier.last() is some(last) { rules.lists(last) }

  claim 0 <= alphabet.label_for(earlier, symbol) < alphabet.symbols.size
  claim alphabet.symbol_for(earlier, alphabet.label_for(earlier, symbol)) == symbol

  if earlier.last() is some(last) {
    label_has_a_group(alphabet, rules, alphabet.position_of(last))
  }
}

// A label's group tells all that the rules need to know about its symbol, at an ending that the
// groups were split for. At any other, the last symbol's position tells which symbol it is.
pub proof fn group_speaks_for(
  alphabet: Alphabet,
  rules: Rules,
  earlier: [Text],
  group: Group,
  label: Int,
) {
  require alphabet.fits(rules),
    is_good_start(rules, earlier),
    alphabet.groups.has(group),
    group.has(label)

  spec symbol = alphabet.symbol_for(earlier, label)
  spec position = alphabet.traded(alphabet.last_position(earlier), label)
  spec form = rules.form_of(symbol.bytes)
  spec ending = alphabet.ending_of(rules, earlier)

  claim rules.lists(symbol) and are_memberships(rules, symbol, group.is_in)
  claim alphabet.group_start_of(symbol) == group.start
  claim (earlier.last() == symbol)
    == (earlier.last() is some(last)
      and alphabet.group_start_of(last) == group.start
      and label == group.start)

  claim if alphabet.has_met(ending) {
    alphabet.admits(ending, group.sample.bytes) == alphabet.admits(ending, form)
  }

  claim if alphabet.has_met(ending) and alphabet.admits(ending, form) {
    alphabet.past(ending, group.sample.bytes) == alphabet.past(ending, form)
      and alphabet.has_met(alphabet.past(ending, form))
  }

  claim alphabet.last_position(earlier + [symbol]) == position
  claim alphabet.symbols.get(position) == symbol

  if earlier.last() is some(last) {
    label_has_a_group(alphabet, rules, alphabet.position_of(last))
  }

  swapped = alphabet.swapped(earlier, label)
  prove group.has(swapped) and alphabet.symbols.get(swapped) == symbol
}

spec fn padded(rules: Rules, symbols: [Text]) -> List<u8> {
  if symbols.size == 0 {
    rules.prefix.bytes
  } else {
    text_of(rules, symbols) + rules.separator.bytes
  }
}

pub proof fn ending_grows(alphabet: Alphabet, rules: Rules, earlier: [Text], symbol: Text) {
  require alphabet.filter.is_for(rules)

  spec ending = alphabet.ending_of(rules, earlier)
  spec form = rules.form_of(symbol.bytes)

  claim alphabet.admits(ending, form) == is_clean(rules, text_of(rules, earlier + [symbol]))
  claim alphabet.past(ending, form) == alphabet.ending_of(rules, earlier + [symbol])

  start = padded(rules, earlier)
  text = text_of(rules, earlier + [symbol])
  validity.text_is_utf8(rules, earlier)
  validity.form_in_pieces(rules, text_of(rules, earlier), rules.separator.bytes)
  prove text == start + symbol.bytes
  validity.form_in_pieces(rules, start, symbol.bytes)
  validity.form_in_pieces(rules, text, rules.separator.bytes)
  forbidden = alphabet.filter.matcher.fragments
  fragments.summary_is_enough(forbidden, rules.form_of(start), form)
  fragments.summary_is_enough(forbidden, rules.form_of(text), rules.form_of(rules.separator.bytes))
}
