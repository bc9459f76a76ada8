// The walks of a finished search spell each valid sequence of symbols exactly once.
//
// The heart of it is that a path ends at a state that describes the symbols which the path spells.

part of states

// Whether `walks` are the walks through the graph of these rules.
pub spec fn are_walks_of(walks: Walks, rules: Rules, alphabet: Alphabet) -> Bool {
  walks.length == rules.length
    and alphabet.fits(rules)
    and is_graph_of(walks.nodes, rules, alphabet)
}

pub spec fn symbols_of(walks: Walks, alphabet: Alphabet, path: [Step]) -> [Text] {
  alphabet.spelled(labels_of(walks.nodes, path))
}

// The path that spells these symbols, if there is one.
pub spec fn path_for(walks: Walks, alphabet: Alphabet, symbols: [Text]) -> [Step] {
  claim result.size == symbols.size

  last = symbols.last() else return []
  earlier = symbols[..symbols.size - 1]
  path = path_for(walks, alphabet, earlier)
  path + [
    step_for(edges_of(walks.nodes, end_of(walks.nodes, path)), alphabet.label_for(earlier, last)),
  ]
}

pub proof fn path_follows_labels(walks: Walks, alphabet: Alphabet, symbols: [Text]) {
  claim path_for(walks, alphabet, symbols) == steps_for(walks.nodes, alphabet.labels_for(symbols))

  if symbols.size > 0 {
    path_follows_labels(walks, alphabet, symbols[..symbols.size - 1])
  }
}

pub proof fn path_spells_its_symbols(
  walks: Walks,
  rules: Rules,
  alphabet: Alphabet,
  symbols: [Text],
) {
  require alphabet.fits(rules), every symbol in symbols { alphabet.symbols.has(symbol) }
  require is_path(walks.nodes, path_for(walks, alphabet, symbols))

  claim symbols_of(walks, alphabet, path_for(walks, alphabet, symbols)) == symbols

  if symbols.last() is some(last) {
    earlier = symbols[..symbols.size - 1]
    path_spells_its_symbols(walks, rules, alphabet, earlier)

    // The last symbol's label leads back to it.
    alphabets.symbol_has_a_label(alphabet, rules, earlier, last)
  }
}

pub proof fn walk_spells_a_valid_string(
  walks: Walks,
  rules: Rules,
  alphabet: Alphabet,
  walk: [Step],
) {
  require are_walks_of(walks, rules, alphabet), walks.is_walk(walk)

  spec symbols = symbols_of(walks, alphabet, walk)

  claim is_valid(rules, symbols) and path_for(walks, alphabet, symbols) == walk

  prove every search: Search {
    if search.is_behind(walks, rules, alphabet) {
      is_valid(rules, symbols) and path_for(walks, alphabet, symbols) == walk
    }
  } by {
    path_is_described(search, walks, rules, alphabet, walk)
  }
}

pub proof fn valid_string_has_a_walk(
  walks: Walks,
  rules: Rules,
  alphabet: Alphabet,
  symbols: [Text],
) {
  require are_walks_of(walks, rules, alphabet), is_valid(rules, symbols)

  spec walk = path_for(walks, alphabet, symbols)

  claim walks.is_walk(walk) and symbols_of(walks, alphabet, walk) == symbols

  prove every search: Search {
    if search.is_behind(walks, rules, alphabet) {
      walks.is_walk(walk) and symbols_of(walks, alphabet, walk) == symbols
    }
  } by {
    start_has_a_path(search, walks, rules, alphabet, symbols, symbols.size)
    path_is_described(search, walks, rules, alphabet, walk)
  }
}

spec fn Search.is_behind(self, walks: Walks, rules: Rules, alphabet: Alphabet) -> Bool {
  @nodes == walks.nodes and walks.length == rules.length and @is_finished(rules, alphabet)
}

// Whether each field of the state says of `symbols` what its comment promises.
spec fn State.describes(self, symbols: [Text], rules: Rules, alphabet: Alphabet) -> Bool {
  @is_shaped(rules)
    and (every at, class in rules.classes {
      @missing[at] == shortfall(class, symbols)
        and @runs[at] == if run_limit(rules, at) is none { 0 } else { run_size(class, symbols) }
    })
    and (if breakable(rules.max_repeat, rules.length) is not none and symbols.last() is some(last) {
      @repeat is some(repeat)
        and repeat.group_start == alphabet.group_start_of(last)
        and repeat.times == repeat_size(symbols)
    } else {
      @repeat is none
    })
    and @has_context_of(symbols, rules, alphabet)
}

proof fn path_is_described(
  search: Search,
  walks: Walks,
  rules: Rules,
  alphabet: Alphabet,
  path: [Step],
) {
  require search.is_behind(walks, rules, alphabet),
    is_path(walks.nodes, path),
    path.size <= rules.length

  spec symbols = symbols_of(walks, alphabet, path)
  spec end = end_of(walks.nodes, path)

  claim 0 <= end < search.nodes.size and search.nodes[end].depth <= path.size
  claim is_good_start(rules, symbols) and search.states[end].describes(symbols, rules, alphabet)
  claim path_for(walks, alphabet, symbols) == path

  if path.last() is some(step) {
    before = path[..path.size - 1]
    path_is_described(search, walks, rules, alphabet, before)
    node = end_of(walks.nodes, before)
    earlier = symbols_of(walks, alphabet, before)
    prove search.is_expanded(node, rules, alphabet)
    edges = search.nodes[node].edges
    label = edges[step.edge].first_label + step.choice
    prove symbols == earlier + [alphabet.symbol_for(earlier, label)]
    follow_label(search.states[node], search.states[end], earlier, label, rules, alphabet)
    alphabets.label_names_a_symbol(alphabet, rules, earlier, label)
    prove step_for(edges, label) == step
  }
}

proof fn start_has_a_path(
  search: Search,
  walks: Walks,
  rules: Rules,
  alphabet: Alphabet,
  symbols: [Text],
  size: Int,
) {
  require search.is_behind(walks, rules, alphabet),
    is_valid(rules, symbols),
    0 <= size <= symbols.size

  spec path = path_for(walks, alphabet, symbols[..size])

  claim is_path(walks.nodes, path) and symbols_of(walks, alphabet, path) == symbols[..size]

  if size > 0 {
    earlier = symbols[..size - 1]
    before = path_for(walks, alphabet, earlier)
    start_has_a_path(search, walks, rules, alphabet, symbols, size - 1)
    path_is_described(search, walks, rules, alphabet, before)
    validity.start_is_good(rules, symbols, size)
    alphabets.symbol_has_a_label(alphabet, rules, earlier, symbols[size - 1])

    node = end_of(walks.nodes, before)
    label = alphabet.label_for(earlier, symbols[size - 1])
    left = rules.length - search.nodes[node].depth - 1
    valid_label_is_no_dead_end(
      search.states[node],
      symbols,
      size,
      label,
      left,
      search.most_per_symbol,
      rules,
      alphabet,
    )
  }
}

proof fn valid_label_is_no_dead_end(
  state: State,
  symbols: [Text],
  size: Int,
  label: Int,
  left: Int,
  most: Size,
  rules: Rules,
  alphabet: Alphabet,
) {
  require alphabet.fits(rules),
    is_valid(rules, symbols),
    0 < size <= symbols.size,
    left >= symbols.size - size
  require every group in alphabet.groups { helped_by(group, rules.classes) <= most }
  require state.describes(symbols[..size - 1], rules, alphabet)
  require alphabet.symbol_for(symbols[..size - 1], label) == symbols[size - 1]

  claim not state.is_dead_end(label, left, most, rules, alphabet)

  earlier = symbols[..size - 1]
  validity.start_is_good(rules, symbols, size)
  follow_label(state, state, earlier, label, rules, alphabet)
  shortfalls_fit(symbols, size, most, rules, alphabet)
  prove every next: State {
    if state.leads_to(next, label, rules, alphabet) { not is_hopeless(next.missing, left, most) }
  } by {
    follow_label(state, next, earlier, label, rules, alphabet)
  }
}

// A state admits a label exactly when its symbol breaks no rule, and then leads to the right state.
proof fn follow_label(
  state: State,
  next: State,
  earlier: [Text],
  label: Int,
  rules: Rules,
  alphabet: Alphabet,
) {
  require alphabet.fits(rules), is_good_start(rules, earlier), earlier.size < rules.length
  require state.describes(earlier, rules, alphabet)

  spec symbols = earlier + [alphabet.symbol_for(earlier, label)]

  claim if state.refuses(label, rules, alphabet) { not is_good_start(rules, symbols) }
  claim if state.leads_to(next, label, rules, alphabet) {
    is_good_start(rules, symbols) and next.describes(symbols, rules, alphabet)
  }

  prove symbols[..symbols.size - 1] == earlier
  alphabets.ending_grows(alphabet, rules, earlier, alphabet.symbol_for(earlier, label))
  prove every group in alphabet.groups {
    if group.has(label) {
      state.admits(group, label, rules, alphabet) == is_good_start(rules, symbols)
        and (not state.admits(group, label, rules, alphabet)
          or not state.steps_to(next, group, label, rules, alphabet)
          or next.describes(symbols, rules, alphabet))
    }
  } by {
    alphabets.group_speaks_for(alphabet, rules, earlier, group, label)
    prove if breakable(rules.max_repeat, rules.length) is not none {
      state.times_after(group, label) == repeat_size(symbols)
    }

    prove every at, class in rules.classes {
      state.ends_run(group, at, rules)
        == not validity.is_within(run_size(class, symbols), class.max_run)
    }
  }
}

// The rest of a valid string makes up for all that its start is short of.
proof fn shortfalls_fit(symbols: [Text], size: Int, most: Size, rules: Rules, alphabet: Alphabet) {
  require alphabet.fits(rules), is_valid(rules, symbols), 0 <= size <= symbols.size
  require every group in alphabet.groups { helped_by(group, rules.classes) <= most }
  decreases symbols.size - size

  claim every class in rules.classes { shortfall(class, symbols[..size]) <= symbols.size - size }
  claim rules.classes.sum(class => shortfall(class, symbols[..size]))
    <= (symbols.size - size) * most

  if size < symbols.size {
    (earlier, symbol) = (symbols[..size], symbols[size])
    shortfalls_fit(symbols, size + 1, most, rules, alphabet)
    validity.start_is_good(rules, symbols, size + 1)
    alphabets.symbol_has_a_label(alphabet, rules, earlier, symbol)
    label = alphabet.label_for(earlier, symbol)
    alphabets.label_has_a_group(alphabet, rules, label)
    if alphabet.groups.first_where(group => group.has(label)) is some(group) {
      alphabets.group_speaks_for(alphabet, rules, earlier, group, label)
      one_symbol_helps(rules.classes, group, earlier, symbol)
    }
  }
}

proof fn one_symbol_helps(classes: [Class], group: Group, earlier: [Text], symbol: Text) {
  require every at, class in classes { group.is_in.get(at) == class.symbols.has(symbol) }

  claim classes.sum(class => shortfall(class, earlier))
    <= classes.sum(class => shortfall(class, earlier + [symbol])) + helped_by(group, classes)

  if classes.size > 0 {
    one_symbol_helps(classes[..classes.size - 1], group, earlier, symbol)
  }
}
