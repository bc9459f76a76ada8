// Sorts the symbols into groups that the rules can't tell apart, and gives each symbol a label.

import ./rules { Rules }

// The symbols with the `size` labels from `start` on. `is_in` has an item for each class.
pub data Group { start: Size, size: Size, is_in: List<Bool> }

pub type Alphabet { pub readonly symbols: List<Text>, pub readonly groups: List<Group> }

pub fn Alphabet.new(rules: Rules) -> Alphabet {
  classes_of = memberships(rules)
  var symbols = List<Text>(), groups = List<Group>()
  for is_in, members in classes_of.keys().group_by(symbol => classes_of[symbol]) {
    groups.push(Group { start: symbols.size, size: members.size, is_in })
    symbols.extend(members)
  }

  Alphabet { symbols, groups }
}

// Returns the symbols that a walk's labels stand for.
pub fn Alphabet.spell(self, labels: [Size]) -> List<Str> {
  labels.map(label => @symbols[label][..])
}

// Lists each symbol once, with whether it's in each class.
fn memberships(rules: Rules) -> Map<Text, List<Bool>> {
  var classes_of = Map<Text, List<Bool>>()
  for at, class in rules.classes {
    for symbol in class.symbols {
      classes_of.get_or_insert(symbol, List.filled(rules.classes.size, false))[at] = true
    }
  }

  classes_of
}
