// Counts the walks of one length through a graph, and gives each of them a number.
//
// A walk starts at node 0, and has to end at a final node. The walks are numbered from 0 in the
// order of their first step, then of their second, and so on.

import big { Nat }

// An edge stands for `width` parallel steps, whose labels count up from `first_label`. So a
// thousand words that all lead to the same node cost one edge.
pub data Edge { first_label: Size, width: Size, target: Size }

// `depth` is the fewest steps that reach the node. A graph lists its nodes in order of depth.
pub data Node { depth: Size, is_final: Bool, edges: List<Edge> }

// One step of a walk: which of the node's edges it takes, and which of that edge's parallel steps.
pub data Step { edge: Size, choice: Size }

// `completions[left][node]` is the number of ways to finish from `node` in exactly `left` steps.
// Each row leaves out the nodes that are too deep to be reached with so many steps to spare.
pub type Walks { nodes: List<Node>, pub readonly length: Size, completions: List<List<Nat>> }

pub fn Walks.new(take nodes: List<Node>, length: Size) -> Walks {
  var completions = List<List<Nat>>()
  completions.push(nodes.map(node => Nat.from_u64(if node.is_final { 1 } else { 0 })))
  for left in 0..length {
    reached = nodes.partition_point(node => node.depth < length - left)
    row = nodes[..reached].map(node => count_through(node.edges, completions[left]))
    completions.push(row)
  }

  Walks { nodes, length, completions }
}

// Returns the number of walks.
pub fn Walks.total(self) -> Nat { @completions[@length][0] }

// Returns the walk that has this number, which has to be below the total.
pub fn Walks.at(self, number: Nat) -> List<Step> {
  var walk = List<Step>(), node = 0, rest = number
  for left in reverse 0..@length {
    step = choose_step(@nodes[node].edges, @completions[left], edit rest)
    node = @nodes[node].edges[step.edge].target
    walk.push(step)
  }

  walk
}

// Returns the label of each step of a walk.
pub fn Walks.labels(self, walk: [Step]) -> List<Size> {
  var labels = List<Size>(), node = 0
  for step in walk {
    edge = @nodes[node].edges[step.edge]
    labels.push(edge.first_label + step.choice)
    node = edge.target
  }

  labels
}

// Returns the number of ways to finish by one of `edges`, given those from the nodes they lead to.
fn count_through(edges: [Edge], onward: [Nat]) -> Nat {
  var sum = Nat.zero()
  for edge in edges {
    // Forbidden fragments make many edges of one step, and multiplying would take most of the time.
    sum = if edge.width == 1 {
      sum.add(onward[edge.target])
    } else {
      sum.add(count_along(edge, onward))
    }
  }

  sum
}

fn count_along(edge: Edge, onward: [Nat]) -> Nat {
  onward[edge.target].mul(Nat.from_u64(u64(edge.width)))
}

// Given a completion's number, returns its first step, and leaves in `number` that of the rest.
fn choose_step(edges: [Edge], onward: [Nat], edit number: Nat) -> Step {
  for at, edge in edges {
    if edge.width == 1 {
      number = number.checked_sub(onward[edge.target]) else return Step { edge: at, choice: 0 }
      continue
    }

    if number.checked_sub(count_along(edge, onward)) is some(beyond) {
      number = beyond
      continue
    }

    split = number.div_rem(onward[edge.target]) else panic("the edge has a completion")
    choice = split.quotient.to_u64() else panic("the choice is below the edge's width")
    number = split.remainder
    return Step { edge: at, choice: Size(choice) }
  }

  panic("the number is below the count of completions")
}
