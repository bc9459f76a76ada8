// Turns the rules into a graph whose walks are the valid strings.
//
// A node is a state: all that has to be remembered about the start of a string to know how it may
// go on. Starts that share a state share their completions, which are then counted only once.

part proofs/states, proofs/spelling

import ./alphabet as alphabets { Alphabet, Group, labels_before }
import ./fragments { Context }
import ./rules { Class, Rules }
import ./validity { is_good_start, is_valid, repeat_size, run_size, shortfall }
import ./walks {
  Edge, Node, Step, Walks, are_in_order, edges_of, end_of, is_path, labels_of, step_for, steps_for,
}

data State {
  // For each class, how many more of its symbols the string needs.
  missing: List<Size>,
  // For each class, how many of its symbols the string ends with, or 0 if that can't matter.
  runs: List<Size>,
  // None at the start, and wherever repeats can't matter.
  repeat: Repeat? = none,
  // How far the text has got into any forbidden fragment.
  context: Context,
  expansion: Expansion,
}

// How a state's edges are found. There are two ways, because the groups decide the order of the
// strings, and a prefix mustn't change that order. So the groups are made as if there were no
// prefix, and they only fit the contexts that a string can reach without one.
type Expansion =
  // The groups fit the context, so one sample speaks for all of a group's symbols. This is the
  // usual way, and the only one if there's no prefix. Every state that follows is expanded by group
  // too.
  | by_group
  // Only the prefix leads to this context. A fragment that began there may tell a group's symbols
  // apart, so each is tried on its own. Which symbol a label stands for depends on the symbol
  // before, so this holds that one's position in the alphabet, or none at the start.
  | by_symbol(Size?)

// Returns how to expand the start, or a state that follows one that was expanded by symbol.
fn expansion_at(context: Context, previous: Size?, alphabet: Alphabet) -> Expansion {
  if alphabet.is_grouped_for(context) { :by_group } else { :by_symbol(previous) }
}

// The string ends with one symbol, so many `times` in a row. It's from the group at `group_start`.
data Repeat { group_start: Size, times: Size }

// Some labels of one group that a state treats alike. Each leaves the string ending with its symbol
// so many `times`.
data Move { first_label: Size, width: Size, times: Size }

// Returns the states that a string can be in, in the order of a breadth-first search.
pub fn graph(rules: Rules, alphabet: Alphabet) -> List<Node> {
  proved require alphabet.fits(rules)

  claim is_graph_of(result, rules, alphabet)
  claim every node in result { are_in_order(node.edges) }

  var search = Search { length: rules.length, most_per_symbol: most_per_symbol(rules, alphabet) }
  search.add(State.start(rules, alphabet), 0)

  var at = 0
  while at < search.nodes.size and search.nodes[at].depth < rules.length {
    invariant at == search.nodes.size or search.is_no_deeper_than(search.nodes[at].depth + 1)
    invariant every node in 0..at { search.is_expanded(node, rules, alphabet) }

    edges = search.edges_from(at, rules, alphabet)
    search.nodes[at].edges = edges
    at += 1
  }

  search.nodes
}

// Returns a node's edges, and adds the states that they're the first to reach. Counting is a
// little slower if this isn't inlined.
inline fn Search.edges_from(edit self, node: Size, rules: Rules, alphabet: Alphabet) -> List<Edge> {
  proved require alphabet.fits(rules), alphabet.is_ready(), @is_in_order(rules, alphabet)
  proved require node < @nodes.size,
    @nodes[node].depth < @length,
    @is_no_deeper_than(@nodes[node].depth + 1)

  claim @has_grown_from(old self) and (old @nodes).is_prefix_of(@nodes)
  claim @is_in_order(rules, alphabet) and @is_no_deeper_than(@nodes[node].depth + 1)
  claim @fits_edges(node, result, alphabet.symbols.size, rules, alphabet)

  state = @states[node]
  depth = @nodes[node].depth + 1
  var edges = List<Edge>()
  for at, group in alphabet.groups {
    invariant @fits_edges(node, edges, labels_before(alphabet.groups, at), rules, alphabet)

    var label = group.start
    while label < group.start + group.size {
      invariant group.start <= label <= group.start + group.size
      invariant @is_in_order(rules, alphabet) and @is_no_deeper_than(depth)
      invariant @fits_edges(node, edges, label, rules, alphabet)

      move = state.move_from(label, group)
      label += move.width
      next = state.after_move(move, group, rules, alphabet) else continue
      spec before = self
      found = @node_for(next, depth)
      proof edges_still_fit(before, self, node, edges, move.first_label, rules, alphabet)
      target = found else continue
      edge = Edge { first_label: move.first_label, width: move.width, target }
      spec earlier = edges
      add_edge(edit edges, edge)

      // This shortens the proof (MAINTAINING.md, "Importers").
      proof added_edge_fits(self, node, earlier, edge, edges, rules, alphabet)
    }
  }

  edges
}

// Widens the last edge if it can, since an edge for each word of a long list would slow every draw.
fn add_edge(edit edges: List<Edge>, edge: Edge) {
  claim has_added(edges, old edges, edge)

  if edges.last() is some(last)
      and last.target == edge.target
      and last.first_label + last.width == edge.first_label {
    edges[edges.size - 1].width += edge.width
  } else {
    edges.push(edge)
  }
}

fn State.start(rules: Rules, alphabet: Alphabet) -> State {
  proved require alphabet.fits(rules)

  context = alphabet.first_context(rules)
  State {
    missing: rules.classes.map(class => class.min_count),
    runs: List.filled(rules.classes.size, 0),
    context,
    expansion: expansion_at(context, none, alphabet),
  }
}

// Returns the group's labels from `label` on, for as long as this state treats them alike.
fn State.move_from(self, label: Size, group: Group) -> Move {
  proved require group.has(label)

  claim result.first_label == label and @is_move(result, group)

  // After one of a group's symbols, the group's first label repeats it.
  if label == group.start and @repeat is some(last) and last.group_start == group.start {
    return Move { first_label: label, width: 1, times: last.times + 1 }
  }

  width = match @expansion {
    :by_group => group.start + group.size - label
    :by_symbol(_) => 1
  }

  Move { first_label: label, width, times: 1 }
}

// Returns the state that each of the move's labels leads to, or none if they break a rule.
fn State.after_move(self, move: Move, group: Group, rules: Rules, alphabet: Alphabet) -> State? {
  proved require @is_shaped(rules), group.is_in.size == rules.classes.size, @is_move(move, group)
  proved require alphabet.is_ready(), alphabet.knows(@context)

  claim every label in move.first_label..move.first_label + move.width {
    if result is some(next) {
      @admits(group, label, rules, alphabet) and @steps_to(next, group, label, rules, alphabet)
    } else {
      not @admits(group, label, rules, alphabet)
    }
  }

  claim if result is some(next) { next.is_shaped(rules) and alphabet.knows(next.context) }

  (context, expansion) = match @expansion {
    :by_group => (try alphabet.context_after(@context, group.sample), Expansion.by_group)
    :by_symbol(previous) => {
      position = alphabet.symbol_after(previous, move.first_label)
      reached = try alphabet.context_after(@context, rules.search_form(alphabet.symbols[position]))
      (reached, expansion_at(reached, position, alphabet))
    }
  }

  @after(group, move.times, context, expansion, rules)
}

// Returns the state after one more symbol of `group`, which has then appeared so many `times` in a
// row. Returns none if that breaks a rule.
fn State.after(
  self,
  group: Group,
  times: Size,
  context: Context,
  expansion: Expansion,
  rules: Rules,
) -> State? {
  proved require @is_shaped(rules), group.is_in.size == rules.classes.size

  claim (result is none) == @breaks_limit(group, times, rules)
  claim if result is some(next) {
    next.context == context
      and next.expansion == expansion
      and @is_before(next, group, times, rules)
  }

  var repeat = @repeat
  if breakable(rules.max_repeat, rules.length) is some(limit) {
    if times > limit { return none }
    repeat = Repeat { group_start: group.start, times }
  }

  // This runs for every edge, and copying the slices is quicker than copying the whole state.
  var missing = copy @missing[..], runs = copy @runs[..]
  for at, class in rules.classes {
    if not group.is_in[at] {
      runs[at] = 0
      continue
    }

    if missing[at] > 0 { missing[at] -= 1 }
    if breakable(class.max_run, rules.length) is some(limit) {
      if runs[at] == limit { return none }
      runs[at] += 1
    }
  }

  State { missing, runs, repeat, context, expansion }
}

// Returns a limit on runs, unless strings are too short to break it. It would only add states.
fn breakable(limit: Size?, length: Size) -> Size? {
  if (try limit) < length { limit } else { none }
}

// Returns the most minimum counts that one symbol can help to meet.
fn most_per_symbol(rules: Rules, alphabet: Alphabet) -> Size {
  claim every group in alphabet.groups { helped_by(group, rules.classes) <= result }

  var most = 0
  for group in alphabet.groups {
    var helped = 0
    for at, class in rules.classes {
      if group.is_in[at] and class.min_count > 0 { helped += 1 }
    }

    most = max(most, helped)
  }

  most
}

// The states that have been found so far. `states` and `nodes` are in the same order.
type Search {
  length: Size,
  most_per_symbol: Size,
  states: List<State> = [],
  nodes: List<Node> = [],
  node_of: Map<State, Size> = Map(),
}

// Returns a state's node, which is added if it's new. Returns none for a new state that has no room
// left for its missing symbols, so that hopeless rules aren't searched in full.
fn Search.node_for(edit self, take state: State, depth: Size) -> Size? {
  proved require @is_indexed(), @is_no_deeper_than(depth)

  claim @has_grown_from(old self) and (old @nodes).is_prefix_of(@nodes)
  claim @is_indexed() and @is_no_deeper_than(depth)
  claim @states == old @states or @states == old @states + [old state]
  claim if result is some(node) {
    @states.get(node) == old state
  } else {
    is_hopeless((old state).missing, @length - depth, @most_per_symbol)
  }

  if @node_of.get(state) is some(node) { return node }

  left = @length - depth
  if state.missing.any(count => count > left) { return none }
  if state.missing.sum() > left * @most_per_symbol { return none }

  @add(state, depth)
  @nodes.size - 1
}

fn Search.add(edit self, take state: State, depth: Size) {
  @node_of[state] = @nodes.size
  @nodes.push(Node { depth, is_final: state.missing.all(count => count == 0), edges: [] })
  @states.push(state)
}

// Whether the nodes are those of a finished search. proofs/states.stet says what that means.
pub spec fn is_graph_of(nodes: [Node], rules: Rules, alphabet: Alphabet) -> Bool {
  any search: Search {
    search.nodes == nodes and search.is_finished(rules, alphabet)
  }
}
