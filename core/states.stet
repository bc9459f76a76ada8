// Turns the rules into a graph whose walks are the valid strings.
//
// A node is a state: all that has to be remembered about the start of a string to know how it may
// go on. Starts that share a state share their completions, which are then counted only once.

import ./alphabet { Alphabet, Group }
import ./fragments { Context }
import ./rules { Rules }
import ./walks { Edge, Node }

data State {
  // For each class, how many more of its symbols the string needs.
  missing: List<Size>,
  // For each class, how many of its symbols the string ends with, or 0 if that can't matter.
  runs: List<Size>,
  // None at the start, and wherever repeats can't matter.
  repeat: Repeat? = none,
  // How far the text has got into any forbidden fragment.
  context: Context = fragments.clear,
}

// The string ends with one symbol, so many `times` in a row. It's from the group at `group_start`.
data Repeat { group_start: Size, times: Size }

// Some labels of one group, each of which leaves the string ending with its symbol so many `times`.
data Move { first_label: Size, width: Size, times: Size }

// Returns the states that a string can be in, in the order of a breadth-first search.
pub fn graph(rules: Rules, alphabet: Alphabet) -> List<Node> {
  var search = Search { length: rules.length, most_per_symbol: most_per_symbol(rules, alphabet) }
  search.add(State.start(rules), 0)

  var at = 0
  while at < search.nodes.size and search.nodes[at].depth < rules.length {
    state = search.states[at]
    depth = search.nodes[at].depth + 1
    for group in alphabet.groups {
      context = alphabet.context_after(state.context, group) else continue
      for move in state.moves(group) {
        if move.width == 0 { continue }
        next = state.after(group, move.times, context, rules) else continue
        target = search.node_for(next, depth) else continue
        search.nodes[at].edges.push(Edge {
          first_label: move.first_label,
          width: move.width,
          target,
        })
      }
    }

    at += 1
  }

  search.nodes
}

fn State.start(rules: Rules) -> State {
  State {
    missing: rules.classes.map(class => class.min_count),
    runs: List.filled(rules.classes.size, 0),
  }
}

// Splits a group's labels into the one that repeats the last symbol, if any, and the others.
fn State.moves(self, group: Group) -> [Move; 2] {
  times = if @repeat is some(last) and last.group_start == group.start { last.times } else { 0 }
  repeating = min(times, 1)
  [
    Move { first_label: group.start, width: repeating, times: times + 1 },
    Move { first_label: group.start + repeating, width: group.size - repeating, times: 1 },
  ]
}

// Returns the state after one more symbol of `group`, which has then appeared so many `times` in a
// row. Returns none if that breaks a rule.
fn State.after(self, group: Group, times: Size, context: Context, rules: Rules) -> State? {
  var next = State { ..self, context }
  if breakable(rules.max_repeat, rules.length) is some(limit) {
    if times > limit { return none }
    next.repeat = Repeat { group_start: group.start, times }
  }

  for at, class in rules.classes {
    if not group.is_in[at] {
      next.runs[at] = 0
      continue
    }

    if next.missing[at] > 0 { next.missing[at] -= 1 }
    if breakable(class.max_run, rules.length) is some(limit) {
      if next.runs[at] == limit { return none }
      next.runs[at] += 1
    }
  }

  next
}

// Returns a limit on runs, unless strings are too short to break it. It would only add states.
fn breakable(limit: Size?, length: Size) -> Size? {
  if (try limit) < length { limit } else { none }
}

// Returns the most minimum counts that one symbol can help to meet.
fn most_per_symbol(rules: Rules, alphabet: Alphabet) -> Size {
  var most = 0
  for group in alphabet.groups {
    var helped = 0
    for at, class in rules.classes {
      if group.is_in[at] and class.min_count > 0 { helped += 1 }
    }

    most = max(most, helped)
  }

  most
}

// The states that have been found so far. `states` and `nodes` are in the same order.
type Search {
  length: Size,
  most_per_symbol: Size,
  states: List<State> = [],
  nodes: List<Node> = [],
  node_of: Map<State, Size> = Map(),
}

// Returns a state's node, which is added if it's new. Returns none for a new state that has no room
// left for its missing symbols, so that hopeless rules aren't searched in full.
fn Search.node_for(edit self, take state: State, depth: Size) -> Size? {
  if @node_of.get(state) is some(node) { return node }

  left = @length - depth
  if state.missing.any(count => count > left) { return none }
  if state.missing.sum() > left * @most_per_symbol { return none }

  @add(state, depth)
  @nodes.size - 1
}

fn Search.add(edit self, take state: State, depth: Size) {
  @node_of[state] = @nodes.size
  @nodes.push(Node { depth, is_final: state.missing.all(count => count == 0), edges: [] })
  @states.push(state)
}
