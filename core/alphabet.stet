// Sorts the symbols into groups that the rules can't tell apart, and gives each symbol a label.
//
// After a symbol, its group's first label means "the same again", and its own label stands for the
// group's first symbol. So a limit on repeats doesn't need a state for each word of a long list.

import ./fragments { Context, Matcher }
import ./rules { Rules }

// The symbols with the `size` labels from `start` on. `is_in` has an item for each class. `sample`
// is the search form of one of them, and any other would do as well.
pub data Group { start: Size, size: Size, is_in: List<Bool>, sample: Text }

pub type Alphabet {
  pub readonly symbols: List<Text>,
  pub readonly groups: List<Group>,
  // For each symbol, its group's first label.
  group_starts: List<Size>,
  filter: Filter,
}

pub fn Alphabet.new(rules: Rules) -> Alphabet {
  proved require not rules.forbidden.has("")

  filter = Filter.new(rules)
  classes_of = memberships(rules)
  listed = classes_of.map((text, _) => Symbol { text, search_form: rules.search_form(text) })
  by_classes = listed.group_by(symbol => classes_of[symbol.text]).values()

  var symbols = List<Text>(), groups = List<Group>(), group_starts = List<Size>()
  for members in filter.split_groups(by_classes) {
    start = symbols.size
    is_in = classes_of[members[0].text]
    groups.push(Group { start, size: members.size, is_in, sample: members[0].search_form })
    group_starts.grow_by(members.size, start)
    symbols.append(members.map(symbol => symbol.text))
  }

  Alphabet { symbols, groups, group_starts, filter }
}

// Returns the context for the symbol after one of `group`, or none if that one ends a fragment.
pub fn Alphabet.context_after(self, context: Context, group: Group) -> Context? {
  @filter.after(context, group.sample)
}

// Returns the symbols that a walk's labels stand for.
pub fn Alphabet.spell(self, labels: [Size]) -> List<Text> {
  var spelled = List<Text>(), previous: Size? = none
  for label in labels {
    symbol = if previous is some(before) { @symbol_after(before, label) } else { label }
    spelled.push(@symbols[symbol])
    previous = symbol
  }

  spelled
}

fn Alphabet.symbol_after(self, previous: Size, label: Size) -> Size {
  first = @group_starts[previous]
  if label == first { previous } else if label == previous { first } else { label }
}

// Lists each symbol once, with whether it's in each class.
fn memberships(rules: Rules) -> Map<Text, List<Bool>> {
  var classes_of = Map<Text, List<Bool>>()
  for at, class in rules.classes {
    for symbol in class.symbols {
      classes_of.get_or_insert(symbol, List.filled(rules.classes.size, false))[at] = true
    }
  }

  classes_of
}

data Symbol { text: Text, search_form: Text }

// The forbidden fragments and the separator, both in their search form.
type Filter { matcher: Matcher, separator: Text }

fn Filter.new(rules: Rules) -> Filter {
  proved require not rules.forbidden.has("")

  Filter {
    matcher: Matcher.new(rules.forbidden.map(fragment => rules.search_form(fragment))),
    separator: rules.search_form(rules.separator),
  }
}

// Returns none if the symbol ends a fragment. If only the separator after it does, the context is
// spoiled. Then no symbol can follow, but this one can still be the last.
fn Filter.after(self, context: Context, symbol: Str) -> Context? {
  reached = @matcher.after(context, symbol)
  if reached == fragments.spoiled { none } else { @matcher.after(reached, @separator) }
}

// Splits groups until the symbols in each have one effect on every context that a symbol can meet.
fn Filter.split_groups(self, take unsplit: List<List<Symbol>>) -> List<List<Symbol>> {
  var groups = unsplit, waiting: List<Context> = [fragments.clear], seen = Set.of([fragments.clear])
  while waiting.pop() is some(context) {
    var split = List<List<Symbol>>()
    for group in groups {
      for effect, members in group.group_by(symbol => @after(context, symbol.search_form)) {
        if effect is some(next) and seen.add(next) { waiting.push(next) }
        split.push(members)
      }
    }

    groups = split
  }

  groups
}
