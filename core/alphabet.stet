// Sorts the symbols into groups that the rules can't tell apart, and gives each symbol a label.
//
// After a symbol, its group's first label means "the same again", and its own label stands for the
// group's first symbol. So a limit on repeats doesn't need a state for each word of a long list.

import ./rules { Rules }

// The symbols with the `size` labels from `start` on. `is_in` has an item for each class.
pub data Group { start: Size, size: Size, is_in: List<Bool> }

pub type Alphabet {
  pub readonly symbols: List<Text>,
  pub readonly groups: List<Group>,
  // For each symbol, its group's first label.
  group_starts: List<Size>,
}

pub fn Alphabet.new(rules: Rules) -> Alphabet {
  classes_of = memberships(rules)
  var symbols = List<Text>(), groups = List<Group>(), group_starts = List<Size>()
  for is_in, members in classes_of.keys().group_by(symbol => classes_of[symbol]) {
    groups.push(Group { start: symbols.size, size: members.size, is_in })
    group_starts.grow_by(members.size, symbols.size)
    symbols.extend(members)
  }

  Alphabet { symbols, groups, group_starts }
}

// Returns the symbols that a walk's labels stand for.
pub fn Alphabet.spell(self, labels: [Size]) -> List<Str> {
  var spelled = List<Str>(), previous: Size? = none
  for label in labels {
    symbol = if previous is some(before) { @symbol_after(before, label) } else { label }
    spelled.push(@symbols[symbol])
    previous = symbol
  }

  spelled
}

fn Alphabet.symbol_after(self, previous: Size, label: Size) -> Size {
  first = @group_starts[previous]
  if label == first { previous } else if label == previous { first } else { label }
}

// Lists each symbol once, with whether it's in each class.
fn memberships(rules: Rules) -> Map<Text, List<Bool>> {
  var classes_of = Map<Text, List<Bool>>()
  for at, class in rules.classes {
    for symbol in class.symbols {
      classes_of.get_or_insert(symbol, List.filled(rules.classes.size, false))[at] = true
    }
  }

  classes_of
}
