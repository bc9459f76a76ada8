// Turns the rules into a graph whose walks are the valid strings.
//
// A node is a state: all that has to be remembered about the start of a string to know how it may
// go on. Starts that share a state share their completions, which are then counted only once.

import ./alphabet { Alphabet, Group }
import ./rules { Rules }
import ./walks { Edge, Node }

data State {
  // For each class, how many more of its symbols the string needs.
  missing: List<Size>,
}

// Returns the states that a string can be in, in the order of a breadth-first search.
pub fn graph(rules: Rules, alphabet: Alphabet) -> List<Node> {
  var search = Search { length: rules.length, most_per_symbol: most_per_symbol(rules, alphabet) }
  search.add(State { missing: rules.classes.map(class => class.min_count) }, 0)

  var at = 0
  while at < search.nodes.size and search.nodes[at].depth < rules.length {
    state = search.states[at]
    depth = search.nodes[at].depth + 1
    for group in alphabet.groups {
      target = search.node_for(state.after(group), depth) else continue
      search.nodes[at].edges.push(Edge { first_label: group.start, width: group.size, target })
    }

    at += 1
  }

  search.nodes
}

fn State.after(self, group: Group) -> State {
  var missing = @missing
  for at, is_in in group.is_in {
    if is_in and missing[at] > 0 { missing[at] -= 1 }
  }

  State { missing }
}

// Returns the most minimum counts that one symbol can help to meet.
fn most_per_symbol(rules: Rules, alphabet: Alphabet) -> Size {
  var most = 0
  for group in alphabet.groups {
    var helped = 0
    for at, class in rules.classes {
      if group.is_in[at] and class.min_count > 0 { helped += 1 }
    }

    most = max(most, helped)
  }

  most
}

// The states that have been found so far. `states` and `nodes` are in the same order.
type Search {
  length: Size,
  most_per_symbol: Size,
  states: List<State> = [],
  nodes: List<Node> = [],
  node_of: Map<State, Size> = Map(),
}

// Returns a state's node, which is added if it's new. Returns none for a new state that has no room
// left for its missing symbols, so that hopeless rules aren't searched in full.
fn Search.node_for(edit self, take state: State, depth: Size) -> Size? {
  if @node_of.get(state) is some(node) { return node }

  left = @length - depth
  if state.missing.any(count => count > left) { return none }
  if state.missing.sum() > left * @most_per_symbol { return none }

  @add(state, depth)
  @nodes.size - 1
}

fn Search.add(edit self, take state: State, depth: Size) {
  @node_of[state] = @nodes.size
  @nodes.push(Node { depth, is_final: state.missing.all(count => count == 0), edges: [] })
  @states.push(state)
}
