// What the search finds: each label of each node either has one edge, to the state that it leads
// to, or else is a dead end.

part of states

// One step from a state.

spec fn State.is_shaped(self, rules: Rules) -> Bool {
  @missing.size == rules.classes.size and @runs.size == rules.classes.size
}

// How many times in a row the label's symbol will have appeared.
spec fn State.times_after(self, group: Group, label: Int) -> Int {
  if @repeat is some(last) and last.group_start == group.start and label == group.start {
    last.times + 1
  } else {
    1
  }
}

// Whether the move has some of the group's labels, and the state treats them all alike.
spec fn State.is_move(self, move: Move, group: Group) -> Bool {
  move.width > 0
    and (@expansion is :by_group or move.width == 1)
    and group.has(move.first_label)
    and every label in move.first_label..move.first_label + move.width {
      group.has(label) and @times_after(group, label) == move.times
    }
}

spec fn State.breaks_limit(self, group: Group, times: Int, rules: Rules) -> Bool {
  (breakable(rules.max_repeat, rules.length) is some(limit) and times > limit)
    or any at in 0..rules.classes.size { @ends_run(group, at, rules) }
}

// Whether the group is in the class at `at`, whose run is already as long as it may be.
spec fn State.ends_run(self, group: Group, at: Int, rules: Rules) -> Bool {
  group.is_in.get(at) == true and run_limit(rules, at) is some(limit) and @runs.get(at) == limit
}

spec fn run_limit(rules: Rules, at: Int) -> Size? {
  class = rules.classes.get(at) else return none
  breakable(class.max_run, rules.length)
}

// Whether `next` has the counts that follow from one more symbol of the group.
spec fn State.is_before(self, next: State, group: Group, times: Int, rules: Rules) -> Bool {
  next.is_shaped(rules)
    and @has_repeat_after(next, group, times, rules)
    and every at in 0..rules.classes.size { @has_class_after(next, group, at, rules) }
}

spec fn State.has_repeat_after(self, next: State, group: Group, times: Int, rules: Rules) -> Bool {
  if breakable(rules.max_repeat, rules.length) is none { return next.repeat == @repeat }
  next.repeat is some(last) and last.group_start == group.start and last.times == times
}

spec fn State.has_class_after(self, next: State, group: Group, at: Int, rules: Rules) -> Bool {
  (missing, run) = (@missing.get(at) else 0, @runs.get(at) else 0)
  (next_missing, next_run) = (next.missing.get(at) else 0, next.runs.get(at) else 0)
  if group.is_in.get(at) != true { return next_missing == missing and next_run == 0 }
  next_missing == max(missing - 1, 0) and next_run == run + Int(run_limit(rules, at) is not none)
}

// The search form of the label's symbol, or of one that has the same effect.
spec fn State.form_for(
  self,
  group: Group,
  label: Int,
  rules: Rules,
  alphabet: Alphabet,
) -> List<u8> {
  :by_symbol(previous) = @expansion else return group.sample.bytes
  symbol = alphabet.symbols.get(alphabet.traded(previous, label)) else return []
  rules.form_of(symbol.bytes)
}

// Whether `next` remembers the label's symbol, unless the groups can take over.
spec fn State.has_expansion_after(self, next: State, label: Int, alphabet: Alphabet) -> Bool {
  :by_symbol(previous) = @expansion else return next.expansion is :by_group
  :by_symbol(last) = next.expansion else return alphabet.has_met(alphabet.meaning(next.context))
  last is some(position) and position == alphabet.traded(previous, label)
}

spec fn State.admits(self, group: Group, label: Int, rules: Rules, alphabet: Alphabet) -> Bool {
  alphabet.admits(alphabet.meaning(@context), @form_for(group, label, rules, alphabet))
    and not @breaks_limit(group, @times_after(group, label), rules)
}

// Whether `next` is the state after a label of the group.
spec fn State.steps_to(
  self,
  next: State,
  group: Group,
  label: Int,
  rules: Rules,
  alphabet: Alphabet,
) -> Bool {
  @is_before(next, group, @times_after(group, label), rules)
    and alphabet.meaning(next.context)
      == alphabet.past(alphabet.meaning(@context), @form_for(group, label, rules, alphabet))
    and @has_expansion_after(next, label, alphabet)
}

spec fn State.leads_to(self, next: State, label: Int, rules: Rules, alphabet: Alphabet) -> Bool {
  any group in alphabet.groups {
    group.has(label)
      and @admits(group, label, rules, alphabet)
      and @steps_to(next, group, label, rules, alphabet)
  }
}

spec fn State.refuses(self, label: Int, rules: Rules, alphabet: Alphabet) -> Bool {
  any group in alphabet.groups {
    group.has(label) and not @admits(group, label, rules, alphabet)
  }
}

// How many of the classes' minimum counts a symbol of the group helps to meet.
spec fn helped_by(group: Group, classes: [Class]) -> Int {
  last = classes.last() else return 0
  helped_by(group, classes[..classes.size - 1])
    + Int(group.is_in.get(classes.size - 1) == true and last.min_count > 0)
}

spec fn is_hopeless(missing: [Size], left: Int, most_per_symbol: Int) -> Bool {
  (any count in missing { count > left }) or missing.sum() > left * most_per_symbol
}

// The search.

// Each node has its state, and they're in order of depth.
spec fn Search.is_indexed(self) -> Bool {
  @states.size == @nodes.size
    and (every state, node in @node_of { @states.get(node) == state })
    and every at, node in @nodes {
      node.is_final == @states[at].missing.all(count => count == 0)
        and are_in_order(node.edges)
        and every earlier in 0..at { @nodes[earlier].depth <= node.depth }
    }
}

spec fn Search.is_in_order(self, rules: Rules, alphabet: Alphabet) -> Bool {
  @is_indexed()
    and @length == rules.length
    and (every group in alphabet.groups { helped_by(group, rules.classes) <= @most_per_symbol })
    and (every state in @states { state.is_shaped(rules) and alphabet.knows(state.context) })
    and @nodes.size > 0
    and @nodes[0].depth == 0
    and @states[0].is_start(rules, alphabet)
}

spec fn State.is_start(self, rules: Rules, alphabet: Alphabet) -> Bool {
  @repeat is none and @has_context_of([], rules, alphabet) and every at, class in rules.classes {
    @missing.get(at) == class.min_count and @runs.get(at) == 0
  }
}

// Whether the context is that of `symbols`, and the last one is remembered if the groups won't do.
spec fn State.has_context_of(self, symbols: [Text], rules: Rules, alphabet: Alphabet) -> Bool {
  ending = alphabet.ending_of(rules, symbols)
  alphabet.meaning(@context) == ending
    and if @expansion is :by_symbol(previous) {
      previous == alphabet.last_position(symbols)
    } else {
      alphabet.has_met(ending)
    }
}

spec fn Search.is_no_deeper_than(self, depth: Int) -> Bool {
  every node in @nodes { node.depth <= depth }
}

spec fn Search.has_grown_from(self, before: Search) -> Bool {
  @length == before.length
    and @most_per_symbol == before.most_per_symbol
    and before.states.is_prefix_of(@states)
    and before.nodes.size <= @nodes.size
    and every at, node in before.nodes { @nodes[at].depth == node.depth }
}

// Whether these are the right edges for the node's first `count` labels.
spec fn Search.fits_edges(
  self,
  node: Int,
  edges: [Edge],
  count: Int,
  rules: Rules,
  alphabet: Alphabet,
) -> Bool {
  @states.size == @nodes.size
    and 0 <= node < @nodes.size
    and are_in_order(edges)
    and (every edge in edges {
      edge.first_label + edge.width <= count
        and edge.target < @nodes.size
        and @nodes[edge.target].depth <= @nodes[node].depth + 1
        and every label in edge.first_label..edge.first_label + edge.width {
          @states[node].leads_to(@states[edge.target], label, rules, alphabet)
        }
    })
    and every label in 0..count {
      (any edge in edges { edge.first_label <= label < edge.first_label + edge.width })
        or @states[node].is_dead_end(
          label,
          @length - @nodes[node].depth - 1,
          @most_per_symbol,
          rules,
          alphabet,
        )
    }
}

// Whether the label breaks a rule, or leaves more missing than `left` more symbols could supply.
spec fn State.is_dead_end(
  self,
  label: Int,
  left: Int,
  most_per_symbol: Int,
  rules: Rules,
  alphabet: Alphabet,
) -> Bool {
  @refuses(label, rules, alphabet) or any next: State {
    @leads_to(next, label, rules, alphabet) and is_hopeless(next.missing, left, most_per_symbol)
  }
}

spec fn Search.is_expanded(self, node: Int, rules: Rules, alphabet: Alphabet) -> Bool {
  @nodes.get(node) is some(found)
    and @fits_edges(node, found.edges, alphabet.symbols.size, rules, alphabet)
}

spec fn Search.is_finished(self, rules: Rules, alphabet: Alphabet) -> Bool {
  alphabet.fits(rules)
    and @is_in_order(rules, alphabet)
    and every at, node in @nodes { node.depth >= @length or @is_expanded(at, rules, alphabet) }
}

proof fn edges_still_fit(
  before: Search,
  search: Search,
  node: Int,
  edges: [Edge],
  count: Int,
  rules: Rules,
  alphabet: Alphabet,
) {
  require before.fits_edges(node, edges, count, rules, alphabet)
  require search.has_grown_from(before), search.states.size == search.nodes.size

  claim search.fits_edges(node, edges, count, rules, alphabet)
}

// Whether `edges` are `earlier` and then `edge`, which may have been joined to the last of those.
spec fn has_added(edges: [Edge], earlier: [Edge], edge: Edge) -> Bool {
  opaque
  edges == earlier + [edge]
    or (earlier.last() is some(last)
      and edges.last() is some(joined)
      and edges[..edges.size - 1] == earlier[..earlier.size - 1]
      and last.target == edge.target
      and last.first_label + last.width == edge.first_label
      and joined.first_label == last.first_label
      and joined.width == last.width + edge.width
      and joined.target == last.target)
}

proof fn added_edge_fits(
  search: Search,
  node: Int,
  earlier: [Edge],
  edge: Edge,
  edges: [Edge],
  rules: Rules,
  alphabet: Alphabet,
) {
  spec end = edge.first_label + edge.width

  require search.fits_edges(node, earlier, edge.first_label, rules, alphabet)
  require has_added(edges, earlier, edge), edge.target < search.nodes.size
  require search.nodes[edge.target].depth <= search.nodes[node].depth + 1
  require every label in edge.first_label..end {
    search.states[node].leads_to(search.states[edge.target], label, rules, alphabet)
  }

  claim search.fits_edges(node, edges, end, rules, alphabet)

  // Every edge but the last is as it was.
  prove edges.size > 0 and every at in 0..edges.size - 1 { edges[at] == earlier[at] }
}
