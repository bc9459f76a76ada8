// Sorts the symbols into groups, and gives each symbol a label. The rules can't tell a group's
// symbols apart, except by a fragment that begins in the prefix (see `Expansion` in states.stet).
//
// After a symbol, its group's first label means "the same again", and its own label stands for the
// group's first symbol. So a limit on repeats doesn't need a state for each word of a long list.

part proofs/alphabet

import ./fragments { Context, Matcher, extended }
import ./rules { Rules }
import ./validity { is_clean, is_good_start, text_of }

// The symbols with the `size` labels from `start` on. `is_in` has an item for each class. `sample`
// is the search form of one of them, and any other would do as well.
pub data Group { start: Size, size: Size, is_in: List<Bool>, sample: Text }

pub type Alphabet {
  pub readonly symbols: List<Text>,
  pub readonly groups: List<Group>,
  // For each symbol, its group's first label.
  group_starts: List<Size>,
  filter: Filter,
}

pub fn Alphabet.new(rules: Rules) -> Alphabet {
  proved require not rules.forbidden.has("")

  claim result.fits(rules)

  var filter = Filter.new(rules)
  classes_of = memberships(rules)
  listed = classes_of.map((text, _) => Symbol { text, search_form: rules.search_form(text) })
  prove every symbol in listed {
    classes_of.has(symbol.text) and symbol.search_form.bytes == rules.form_of(symbol.text.bytes)
  }

  prove listed.all_distinct(symbol => symbol.text)
  prove every text: Text { copies(listed, text) == Int(rules.lists(text)) } by {
    prove classes_of.has(text) == any symbol in listed { symbol.text == text }
    distinct_has_one_copy(listed, text)
  }

  grouped = listed.group_by(symbol => classes_of[symbol.text])
  by_classes = grouped.values()
  proof grouping_keeps_copies(listed, grouped, symbol => classes_of.get(symbol.text) else [])
  prove every members in by_classes { shares_classes(rules, classes_of, members) }
  split = filter.split_groups(by_classes)
  prove every members in split { shares_classes(rules, classes_of, members) }

  var symbols = List<Text>(), groups = List<Group>(), group_starts = List<Size>()
  for at, members in split {
    invariant is_laid_out(groups, group_starts) and symbols.size == group_starts.size
    invariant every text: Text { symbols.count_of(text) == all_copies(split[..at], text) }
    invariant every group in groups { filter.fits_group(rules, symbols, group) }

    start = symbols.size
    is_in = classes_of[members[0].text]
    groups.push(Group { start, size: members.size, is_in, sample: members[0].search_form })
    group_starts.grow_by(members.size, start)
    symbols.append(members.map(symbol => symbol.text))
  }

  proof one_copy_is_distinct(rules, symbols)
  Alphabet { symbols, groups, group_starts, filter }
}

// Returns the context for the first symbol, which follows the prefix.
pub fn Alphabet.first_context(self, rules: Rules) -> Context {
  proved require @fits(rules)

  claim @knows(result) and @meaning(result) == @ending_of(rules, [])

  @filter.matcher.after(fragments.clear, rules.search_form(rules.prefix))
}

// Returns whether each group's symbols all have one effect on this context.
pub fn Alphabet.is_grouped_for(self, context: Context) -> Bool {
  claim if result { @has_met(@meaning(context)) }

  @filter.met.has(context)
}

// Returns the context for the symbol after one with this search form, or none if that one ends a
// fragment.
pub fn Alphabet.context_after(self, context: Context, form: Str) -> Context? {
  claim if @is_ready() and @knows(context) {
    if result is some(next) {
      @knows(next)
        and @admits(@meaning(context), form.bytes)
        and @meaning(next) == @past(@meaning(context), form.bytes)
    } else {
      not @admits(@meaning(context), form.bytes)
    }
  }

  @filter.after(context, form)
}

// Returns the symbols that a walk's labels stand for.
pub fn Alphabet.spell(self, labels: [Size]) -> List<Text> {
  claim if @is_consistent() { result == @spelled(labels) }

  var spelled = List<Text>(), previous: Size? = none
  for at, label in labels {
    invariant if previous is some(before) {
      before < @symbols.size and spelled.last() == @symbols[before]
    } else {
      at == 0
    }

    symbol = @symbol_after(previous, label)
    spelled.push(@symbols[symbol])
    previous = symbol
  }

  spelled
}

// Returns the labels that spell the symbols at these positions.
pub fn Alphabet.labels(self, positions: [Size]) -> List<Size> {
  proved require @is_consistent(), every position in positions { position < @symbols.size }

  claim result == @labels_for(symbols_at(@symbols, positions))

  var labels = List<Size>()
  for at, position in positions {
    // Two symbols trade labels, so trading again undoes it.
    labels.push(@symbol_after(positions.get(at - 1), position))
  }

  labels
}

// Returns the position of the symbol that a label stands for, after the one at `previous`, if any.
pub fn Alphabet.symbol_after(self, previous: Size?, label: Size) -> Size {
  claim result == @traded(previous, label)

  last = previous else return label
  first = @group_starts[last]
  if label == first { last } else if label == last { first } else { label }
}

// Lists each symbol once, with whether it's in each class.
fn memberships(rules: Rules) -> Map<Text, List<Bool>> {
  claim every symbol: Text { result.has(symbol) == rules.lists(symbol) }
  claim every symbol, is_in in result { are_memberships(rules, symbol, is_in) }

  var classes_of = Map<Text, List<Bool>>()
  for at, class in rules.classes {
    invariant has_memberships_up_to(rules, classes_of, at, 0)

    for position, symbol in class.symbols {
      invariant has_memberships_up_to(rules, classes_of, at, position)

      classes_of.get_or_insert(symbol, List.filled(rules.classes.size, false))[at] = true
    }
  }

  classes_of
}

data Symbol { text: Text, search_form: Text }

// The forbidden fragments and the separator, both in their search form.
type Filter {
  matcher: Matcher,
  separator: Text,
  // The contexts that the groups have been split for.
  met: Set<Context> = Set(),
}

fn Filter.new(rules: Rules) -> Filter {
  proved require not rules.forbidden.has("")

  claim result.is_for(rules) and result.met.is_empty()

  Filter {
    matcher: Matcher.new(rules.forbidden.map(fragment => rules.search_form(fragment))),
    separator: rules.search_form(rules.separator),
  }
}

// Returns none if the symbol ends a fragment. If only the separator after it does, the context is
// spoiled. Then no symbol can follow, but this one can still be the last.
fn Filter.after(self, context: Context, symbol: Str) -> Context? {
  claim if @matcher.is_ready() and @matcher.knows(context) {
    @has_effect(context, symbol.bytes, result)
  }

  reached = @matcher.after(context, symbol)
  if reached == fragments.spoiled { none } else { @matcher.after(reached, @separator) }
}

// Splits groups until the symbols in each have one effect on every context that a symbol can meet.
fn Filter.split_groups(edit self, take unsplit: List<List<Symbol>>) -> List<List<Symbol>> {
  proved require @matcher.is_ready(), @met.is_empty(), every group in unsplit { group.size > 0 }

  claim identical(@matcher, old @matcher) and @separator == old @separator
  claim refines(result, old unsplit) and @has_met([])
  claim every group in result { @is_uniform(group) }

  var groups = unsplit, waiting: List<Context> = [fragments.clear], seen = Set.of([fragments.clear])
  proof fragments.starts_clear(@matcher)
  while waiting.pop() is some(context) {
    invariant identical(@matcher, old @matcher) and @separator == old @separator
    invariant refines(groups, old unsplit) and seen.has(fragments.clear)
    invariant every other in waiting { seen.has(other) }
    invariant every other in seen {
      @matcher.knows(other) and (waiting.has(other) or @met.has(other))
    }

    invariant every group in groups {
      every done in @met { @is_split_for(group, done, seen) }
    }

    var split = List<List<Symbol>>()
    spec was_seen = seen
    spec was_waiting = waiting
    for at, group in groups {
      invariant refines(split, groups[..at])
        and is_search_step(was_seen, was_waiting, seen, waiting)
      invariant every other in seen { @matcher.knows(other) }
      invariant every part in split { @is_split_for(part, context, seen) }

      parts = @group_by_effect(context, group)
      spec before = split
      spec var done = 0
      for effect, members in parts {
        invariant 0 <= done <= parts.size and split == before + parts.values()[..done]
        invariant _rest.size() == parts.size - done
        invariant is_search_step(was_seen, was_waiting, seen, waiting)
        invariant every other in seen { @matcher.knows(other) }
        invariant every part in split { @is_split_for(part, context, seen) }

        if effect is some(next) and seen.add(next) { waiting.push(next) }
        split.push(members)
        spec done += 1
      }
    }

    proof parts_stay_split(self, split, groups, was_seen, seen)
    groups = split
    @met.add(context)
  }

  groups
}

fn Filter.group_by_effect(self, context: Context, group: [Symbol]) -> Map<Context?, List<Symbol>> {
  proved require @matcher.is_ready(), @matcher.knows(context)

  claim refines(result.values(), [group])
  claim every effect, members in result {
    members.size > 0
      and every symbol in members { @has_effect(context, symbol.search_form.bytes, effect) }
  }

  // This isn't a `group_by`, since `after` may panic (MAINTAINING.md, "Constants").
  var parts = Map<Context?, List<Symbol>>()
  for at, symbol in group {
    invariant every text: Text {
      all_copies(parts.values(), text) == copies(group[..at], text)
    }

    invariant every effect, members in parts {
      members.size > 0
        and is_part_of(members, group)
        and every member in members { @has_effect(context, member.search_form.bytes, effect) }
    }

    parts.get_or_insert(@after(context, symbol.search_form), []).push(symbol)
  }

  parts
}

// What an alphabet is. An "ending" is the summary of a text, as core/fragments defines it.

// Whether this is the alphabet of the rules.
pub spec fn Alphabet.fits(self, rules: Rules) -> Bool {
  @filter.is_for(rules)
    and @filter.has_met([])
    and @is_consistent()
    and (every symbol in @symbols { rules.lists(symbol) })
    and (every class in rules.classes {
      every symbol in class.symbols { @symbols.has(symbol) }
    })
    and is_laid_out(@groups, @group_starts)
    and every group in @groups { @filter.fits_group(rules, @symbols, group) }
}

pub spec fn Alphabet.is_consistent(self) -> Bool {
  @symbols.all_distinct(symbol => symbol) and @symbols.size == @group_starts.size
}

pub spec fn Group.has(self, label: Int) -> Bool { @start <= label < @start + @size }

pub spec fn Alphabet.is_ready(self) -> Bool { @filter.matcher.is_ready() }

pub spec fn Alphabet.knows(self, context: Int) -> Bool { @filter.matcher.knows(context) }

pub spec fn Alphabet.meaning(self, context: Int) -> List<u8>? { @filter.matcher.meaning(context) }

// Whether the groups have been split for this ending.
pub spec fn Alphabet.has_met(self, ending: List<u8>?) -> Bool { @filter.has_met(ending) }

// Whether a symbol with this search form can come next, without ending a fragment.
pub spec fn Alphabet.admits(self, ending: List<u8>?, form: [u8]) -> Bool {
  @filter.admits(ending, form)
}

// The ending after that symbol and a separator.
pub spec fn Alphabet.past(self, ending: List<u8>?, form: [u8]) -> List<u8>? {
  @filter.past(ending, form)
}

// The ending of the text so far, with the separator that would come before another symbol.
pub spec fn Alphabet.ending_of(self, rules: Rules, symbols: [Text]) -> List<u8>? {
  fragments.summary(@filter.matcher.fragments, rules.form_of(padded(rules, symbols)))
}

// What labels stand for.

pub spec fn Alphabet.spelled(self, labels: [Int]) -> [Text] {
  claim result.size == labels.size

  last = labels.last() else return []
  earlier = @spelled(labels[..labels.size - 1])
  earlier + [@symbol_for(earlier, last)]
}

pub spec fn Alphabet.labels_for(self, symbols: [Text]) -> [Int] {
  claim result.size == symbols.size

  last = symbols.last() else return []
  earlier = symbols[..symbols.size - 1]
  @labels_for(earlier) + [@label_for(earlier, last)]
}

pub spec fn symbols_at(symbols: [Text], positions: [Int]) -> [Text] {
  positions.map(position => symbols.get(position) else "")
}

// The symbol that a label stands for, when it follows `earlier`.
pub spec fn Alphabet.symbol_for(self, earlier: [Text], label: Int) -> Text {
  @symbols.get(@swapped(earlier, label)) else ""
}

pub spec fn Alphabet.label_for(self, earlier: [Text], symbol: Text) -> Int {
  @swapped(earlier, @position_of(symbol))
}

pub spec fn Alphabet.group_start_of(self, symbol: Text) -> Int {
  @group_starts.get(@position_of(symbol)) else 0
}

spec fn Alphabet.position_of(self, symbol: Text) -> Int { @symbols.find(symbol) else 0 }

pub spec fn Alphabet.last_position(self, symbols: [Text]) -> Int? {
  if symbols.last() is some(last) { @position_of(last) } else { none }
}

// The position of the symbol that a label stands for, after the one at `previous`, if any.
pub spec fn Alphabet.traded(self, previous: Int?, label: Int) -> Int {
  last = previous else return label
  first = @group_starts.get(last) else 0
  if label == first { last } else if label == last { first } else { label }
}

// The last symbol trades places with the first of its group.
spec fn Alphabet.swapped(self, earlier: [Text], position: Int) -> Int {
  last = earlier.last() else return position
  if position == @group_start_of(last) { return @position_of(last) }
  if position == @position_of(last) { @group_start_of(last) } else { position }
}
