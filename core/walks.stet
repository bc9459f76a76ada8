// Counts the walks of one length through a graph, and gives each of them a number.
//
// A walk starts at node 0, and has to end at a final node. The walks are numbered from 0 in the
// order of their first step, then of their second, and so on.

part proofs/walks

import big { Nat }

// An edge stands for `width` parallel steps, whose labels count up from `first_label`. So a
// thousand words that all lead to the same node cost one edge.
pub data Edge { first_label: Size, width: Size, target: Size }

// `depth` is the fewest steps that reach the node. A graph lists its nodes in order of depth, and a
// node lists its edges in order of label.
pub data Node { depth: Size, is_final: Bool, edges: List<Edge> }

// One step of a walk: which of the node's edges it takes, and which of that edge's parallel steps.
pub data Step { edge: Size, choice: Size }

// The number of ways to finish from a node by one of its first so many `edges`. A node can have
// thousands, so a step starts from a subtotal in place of adding them all up. The default is the
// subtotal of no edges, which every node can start from.
data Subtotal { edges: Size = 0, ways: Nat = Nat.zero() }

// A node with fewer edges, as any of a password's has, is quick enough without subtotals.
const many_edges = 128

// Each step of a walk needs its own subtotals, so they're further apart in a longer one. Over all
// the steps, a node then has at most one for every five edges, which take much more memory than it
// does.
const edges_per_subtotal = 5

// Adding up thirty edges is only a small part of a step, so closer subtotals would gain little.
const min_spacing = 30

// `completions[left][node]` is the number of ways to finish from `node` in exactly `left` steps.
// Each row leaves out the nodes that are too deep to be reached with so many steps to spare.
//
// `subtotals[node][left]` has the node's subtotals, in order, where `left` more steps follow the
// edge. The lists only grow as they're needed, so a graph with no subtotals pays nothing for them.
pub type Walks {
  pub readonly nodes: List<Node>,
  pub readonly length: Size,
  completions: List<List<Nat>>,
  subtotals: List<List<List<Subtotal>>> = [],
}
  claim every node in @nodes { are_in_order(node.edges) }
  claim every left, row in @completions {
    every node, count in row { count.value() == ways(@nodes, node, left) }
  }
  claim every node, rows in @subtotals {
    every left, row in rows {
      every subtotal in row { subtotal.is_of(@nodes, edges_of(@nodes, node), left) }
    }
  }

pub fn Walks.new(take nodes: List<Node>, length: Size) -> Walks {
  proved require every node in nodes { are_in_order(node.edges) }

  claim result.nodes == old nodes and result.length == length

  last_row = nodes.map(node => Nat.from_u64(if node.is_final { 1 } else { 0 }))
  var walks = Walks { nodes, length, completions: [last_row] }
  for _ in 0..length { walks.add_row() }
  walks
}

// Returns the number of walks.
pub fn Walks.total(self) -> Nat {
  claim result.value() == @count()

  @completions[@length][0]
}

// Returns the walk that has this number, which has to be below the total.
pub fn Walks.at(self, number: Nat) -> List<Step> {
  claim if number.value() < @count() {
    @is_walk(result) and @count_before(result) == number.value()
  }

  var walk = List<Step>(), node = 0, rest = number
  for left in reverse 0..@length {
    invariant is_path(@nodes, walk) and node == end_of(@nodes, walk)

    // The steps so far have passed over some walks, and `rest` is how many more to pass over.
    invariant @count_before(walk) + rest.value() == number.value()
    invariant if number.value() < @count() { rest.value() < ways(@nodes, node, left) }

    skipped = @skip_edges(node, left, edit rest)
    step = @choose_step(node, left, skipped, edit rest)
    node = @nodes[node].edges[step.edge].target
    walk.push(step)
  }

  walk
}

// Returns the label of each step of a walk.
pub fn Walks.labels(self, walk: [Step]) -> List<Size> {
  claim result == labels_of(@nodes, walk)

  var labels = List<Size>(), node = 0
  for at, step in walk {
    invariant labels == labels_of(@nodes, walk[..at]) and node == end_of(@nodes, walk[..at])

    edge = @nodes[node].edges[step.edge]
    labels.push(edge.first_label + step.choice)
    node = edge.target
  }

  labels
}

// Returns the walk whose steps have these labels, or none if there's no such walk.
pub fn Walks.follow(self, labels: [Size]) -> List<Step>? {
  spec steps = steps_for(@nodes, labels)

  claim (result is not none) == @is_walk(steps)
  claim if result is some(walk) { walk == steps }

  var walk = List<Step>(), node = 0
  for done, label in labels {
    invariant walk == steps_for(@nodes, labels[..done])
    invariant is_path(@nodes, walk) and node == end_of(@nodes, walk)

    proof start_is_a_path(@nodes, labels, done + 1)
    edges = @nodes[node].edges
    at = try @find_edge(node, @length - done - 1, label)
    walk.push(Step { edge: at, choice: label - edges[at].first_label })
    node = edges[at].target
  }

  if walk.size == @length and @nodes[node].is_final { walk } else { none }
}

// Returns which of the node's edges has the label, where `left` more steps follow that edge.
fn Walks.find_edge(self, node: Size, left: Int, label: Size) -> Size? {
  claim result == edges_of(@nodes, node)
    .find_where(edge => edge.first_label <= label < edge.first_label + edge.width)

  edges = @nodes[node].edges
  start = @last_subtotal(node, left, subtotal => edges[subtotal.edges].first_label <= label)
  for at in start.edges..edges.size {
    edge = edges[at]
    if edge.first_label <= label < edge.first_label + edge.width { return at }
  }

  none
}

// Returns a walk's number, which is how many walks come before it.
pub fn Walks.number_of(self, walk: [Step]) -> Nat {
  claim if @is_walk(walk) { result.value() == @count_before(walk) }

  var number = Nat.zero(), node = 0
  for at, step in walk {
    invariant node == end_of(@nodes, walk[..at]) and number.value() == @count_before(walk[..at])

    left = @length - at - 1
    edges = @nodes[node].edges
    start = @last_subtotal(node, left, subtotal => subtotal.edges <= step.edge)
    node = edges[step.edge].target
    number = number
      .add(@count_through(edges[..step.edge], left, start))
      .add(times(@completions[left][node], step.choice))
  }

  number
}

fn Walks.add_row(edit self) {
  claim @nodes == old @nodes and @length == old @length

  left = @completions.size - 1
  reached = @nodes.partition_point(node => node.depth < @length - left)
  var row = List<Nat>()
  for node in 0..reached {
    invariant row.size == node
      and every done, count in row { count.value() == ways(@nodes, done, left + 1) }

    subtotals = @count_subtotals(@nodes[node].edges, left)
    row.push(@count_through(@nodes[node].edges, left, subtotals.last() else Subtotal {}))
    if subtotals.is_empty() { continue }

    @subtotals.grow_to(node + 1, [])
    @subtotals[node].grow_to(left + 1, [])
    @subtotals[node][left] = subtotals
  }

  @completions.push(row)
}

// Returns evenly spaced subtotals, or an empty list if the edges are few.
fn Walks.count_subtotals(self, edges: [Edge], left: Size) -> List<Subtotal> {
  claim every subtotal in result { subtotal.is_of(@nodes, edges, left) }

  if edges.size < many_edges { return [] }

  spacing = max(edges_per_subtotal * @length, min_spacing)
  var subtotals = List<Subtotal>(), end = spacing
  subtotals.reserve(edges.size / spacing)
  while end < edges.size {
    invariant every subtotal in subtotals {
      subtotal.is_of(@nodes, edges, left) and subtotal.edges <= end
    }

    ways = @count_through(edges[..end], left, subtotals.last() else Subtotal {})
    subtotals.push(Subtotal { edges: end, ways })
    end += spacing
  }

  subtotals
}

// Returns the last subtotal that `is_passed` holds for, or else that of no edges.
inline fn Walks.last_subtotal(
  self,
  node: Size,
  left: Int,
  is_passed: fn(Subtotal) -> Bool,
) -> Subtotal {
  subtotals = @subtotals.get(node)?.get(left) else return Subtotal {}
  subtotals[..subtotals.partition_point(is_passed)].last() else Subtotal {}
}

// Returns the number of ways to finish by one of `edges`, and then `left` more steps. `start` has
// the first few of them.
fn Walks.count_through(self, edges: [Edge], left: Size, take start: Subtotal) -> Nat {
  claim if (old start).is_of(@nodes, edges, left) {
    result.value() == ways_through(@nodes, edges, left)
  }

  var sum = start.ways
  for at in start.edges..edges.size {
    edge = edges[at]

    // Forbidden fragments make many edges of one step, and multiplying would take most of the time.
    onward = @completions[left][edge.target]
    sum = if edge.width == 1 { sum.add(onward) } else { sum.add(times(onward, edge.width)) }
  }

  sum
}

// Takes the number of a way to finish from `node`, in one step and then `left` more. Returns how
// many edges a subtotal shows to come before that step, and takes their ways away from `number`.
fn Walks.skip_edges(self, node: Size, left: Size, edit number: Nat) -> Size {
  spec edges = edges_of(@nodes, node)

  claim result <= edges.size
    and ways_through(@nodes, edges[..result], left) + number.value() == (old number).value()

  start = @last_subtotal(node, left, subtotal => subtotal.ways.compare(number) <= 0)
  if start.edges > 0 {
    number = number.checked_sub(start.ways) else panic("the number has passed the subtotal")
  }

  start.edges
}

// Takes the number of a way to finish from `node`, among those past its `skipped` edges. Returns
// that way's first step, and leaves in `number` the number of its other `left` steps.
fn Walks.choose_step(self, node: Size, left: Size, skipped: Size, edit number: Nat) -> Step {
  proved require skipped <= edges_of(@nodes, node).size

  spec whole = ways_through(@nodes, edges_of(@nodes, node)[..skipped], left) + (old number).value()

  claim is_step(@nodes, node, result)
  claim ways_before(@nodes, node, result, left) + number.value() == whole
  claim number.value() < ways(@nodes, target_of(@nodes, node, result), left)

  edges = @nodes[node].edges
  for at in skipped..edges.size {
    invariant ways_through(@nodes, edges[..at], left) + number.value() == whole

    edge = edges[at]
    onward = @completions[left][edge.target]
    if edge.width == 1 {
      number = number.checked_sub(onward) else return Step { edge: at, choice: 0 }
      continue
    }

    if number.checked_sub(times(onward, edge.width)) is some(beyond) {
      number = beyond
      continue
    }

    split = number.div_rem(onward) else panic("the edge has a completion")
    choice = split.quotient.to_u64() else panic("the choice is below the edge's width")
    number = split.remainder
    return Step { edge: at, choice: Size(choice) }
  }

  panic("the number is below the count of completions")
}

fn times(count: Nat, width: Size) -> Nat { count.mul(Nat.from_u64(u64(width))) }

// What a walk is. These definitions don't depend on any counting.

pub spec fn Walks.is_walk(self, steps: [Step]) -> Bool {
  steps.size == @length and is_path(@nodes, steps) and is_final(@nodes, end_of(@nodes, steps))
}

// Whether each edge's labels come after those of the edges before it.
pub spec fn are_in_order(edges: [Edge]) -> Bool {
  every at, edge in edges {
    every earlier in 0..at {
      edges[earlier].first_label + edges[earlier].width <= edge.first_label
    }
  }
}

// Whether the steps can be taken in turn, from node 0.
pub spec fn is_path(nodes: [Node], steps: [Step]) -> Bool {
  last = steps.last() else return true
  earlier = steps[..steps.size - 1]
  is_path(nodes, earlier) and is_step(nodes, end_of(nodes, earlier), last)
}

pub spec fn end_of(nodes: [Node], steps: [Step]) -> Int {
  last = steps.last() else return 0
  target_of(nodes, end_of(nodes, steps[..steps.size - 1]), last)
}

pub spec fn labels_of(nodes: [Node], steps: [Step]) -> [Int] {
  claim result.size == steps.size

  last = steps.last() else return []
  earlier = steps[..steps.size - 1]
  first_label = edges_of(nodes, end_of(nodes, earlier)).get(last.edge)?.first_label else 0
  labels_of(nodes, earlier) + [first_label + last.choice]
}

// The path that has these labels, if there is one.
pub spec fn steps_for(nodes: [Node], labels: [Int]) -> [Step] {
  claim result.size == labels.size

  last = labels.last() else return []
  path = steps_for(nodes, labels[..labels.size - 1])
  path + [step_for(edges_of(nodes, end_of(nodes, path)), last)]
}

// If no edge has the label, this is a step that can't be taken.
pub spec fn step_for(edges: [Edge], label: Int) -> Step {
  at = edges.find_where(edge => edge.first_label <= label < edge.first_label + edge.width)
    else edges.size
  Step.nearest(at, label - (edges.get(at)?.first_label else 0))
}

spec fn is_step(nodes: [Node], node: Int, step: Step) -> Bool {
  edges_of(nodes, node).get(step.edge) is some(edge) and step.choice < edge.width
}

spec fn target_of(nodes: [Node], node: Int, step: Step) -> Int {
  if edges_of(nodes, node).get(step.edge) is some(edge) { edge.target } else { 0 }
}

pub spec fn edges_of(nodes: [Node], node: Int) -> [Edge] {
  if 0 <= node < nodes.size { nodes[node].edges } else { [] }
}

spec fn is_final(nodes: [Node], node: Int) -> Bool {
  0 <= node < nodes.size and nodes[node].is_final
}

// How walks are counted and numbered. proofs/walks.stet shows that this gives each its own number.

pub spec fn Walks.count(self) -> Int { ways(@nodes, 0, @length) }

// The number of ways to finish from `node` in exactly `left` steps.
spec fn ways(nodes: [Node], node: Int, left: Int) -> Int {
  claim result >= 0
  decreases (max(left, 0), 0)

  if left <= 0 {
    return if is_final(nodes, node) { 1 } else { 0 }
  }

  ways_through(nodes, edges_of(nodes, node), left - 1)
}

spec fn ways_through(nodes: [Node], edges: [Edge], left: Int) -> Int {
  claim result >= 0
  decreases (max(left, 0), edges.size + 1)

  last = edges.last() else return 0
  ways_through(nodes, edges[..edges.size - 1], left) + last.width * ways(nodes, last.target, left)
}

spec fn Subtotal.is_of(self, nodes: [Node], edges: [Edge], left: Int) -> Bool {
  @edges <= edges.size and @ways.value() == ways_through(nodes, edges[..@edges], left)
}

// The number of ways to finish from `node` by an earlier step than `step`, and then `left` more.
spec fn ways_before(nodes: [Node], node: Int, step: Step, left: Int) -> Int {
  edges = edges_of(nodes, node)
  if step.edge >= edges.size { return 0 }
  ways_through(nodes, edges[..step.edge], left)
    + step.choice * ways(nodes, edges[step.edge].target, left)
}

// How many walks come first, which is a walk's number. For the start of a walk, it's the number of
// the first walk to start that way.
pub spec fn Walks.count_before(self, steps: [Step]) -> Int {
  last = steps.last() else return 0
  earlier = steps[..steps.size - 1]
  @count_before(earlier) + ways_before(@nodes, end_of(@nodes, earlier), last, @length - steps.size)
}
