// `Walks.at` claims that each number below the total gives a walk with that number, so different
// numbers give different walks. These lemmas show that no walk is left out. So the total is exactly
// the number of walks, and a fair number picks a fair walk.
//
// The walks that start with a path have a range of numbers. One more step narrows the range, and
// different steps narrow it to ranges that don't overlap.

part of walks

pub proof fn every_walk_has_a_number(walks: Walks, walk: [Step]) {
  require walks.is_walk(walk)

  claim 0 <= walks.count_before(walk) < walks.count()

  range_is_in_total(walks, walk)
}

pub proof fn no_two_walks_share_a_number(walks: Walks, a: [Step], b: [Step]) {
  require walks.is_walk(a), walks.is_walk(b), a != b

  claim walks.count_before(a) != walks.count_before(b)

  ranges_are_apart(walks, a, b)
}

pub proof fn every_number_has_a_walk(walks: Walks, number: Int) {
  require 0 <= number < walks.count()

  claim walks.is_walk(walks.numbered(number))
    and walks.count_before(walks.numbered(number)) == number

  number_is_in_range(walks, number, walks.length)
}

// The walk that has this number.
pub spec fn Walks.numbered(self, number: Int) -> [Step] { @start_of(number, @length) }

// Its first `size` steps.
spec fn Walks.start_of(self, number: Int, size: Int) -> [Step] {
  if size <= 0 { return [] }
  path = @start_of(number, size - 1)
  path + [
    step_numbered(
      @nodes,
      edges_of(@nodes, end_of(@nodes, path)),
      @length - size,
      number - @count_before(path),
    ),
  ]
}

spec fn step_numbered(nodes: [Node], edges: [Edge], left: Int, number: Int) -> Step {
  last = edges.last() else return Step.nearest(0, 0)
  earlier = edges[..edges.size - 1]
  beyond = number - ways_through(nodes, earlier, left)
  if beyond < 0 { return step_numbered(nodes, earlier, left, number) }
  Step.nearest(earlier.size, beyond / max(ways(nodes, last.target, left), 1))
}

proof fn number_is_in_range(walks: Walks, number: Int, size: Int) {
  require 0 <= number < walks.count(), 0 <= size <= walks.length

  spec path = walks.start_of(number, size)

  claim path.size == size and is_path(walks.nodes, path)
  claim walks.count_before(path) <= number < walks.range_end(path)

  if size > 0 {
    number_is_in_range(walks, number, size - 1)
    before = walks.start_of(number, size - 1)
    edges = edges_of(walks.nodes, end_of(walks.nodes, before))
    step_has_number(walks.nodes, edges, walks.length - size, number - walks.count_before(before))
  }
}

proof fn step_has_number(nodes: [Node], edges: [Edge], left: Int, number: Int) {
  require 0 <= number < ways_through(nodes, edges, left), edges.size <= 1 << 56

  spec step = step_numbered(nodes, edges, left, number)

  claim edges.get(step.edge) is some(edge)
    and step.choice < edge.width
    and 0
      <= number
        - ways_through(nodes, edges[..step.edge], left)
        - step.choice * ways(nodes, edge.target, left)
      < ways(nodes, edge.target, left)

  earlier = edges[..edges.size - 1]
  if number < ways_through(nodes, earlier, left) { step_has_number(nodes, earlier, left, number) }
}

// The end of the range of numbers of the walks that start with `path`.
spec fn Walks.range_end(self, path: [Step]) -> Int {
  @count_before(path) + ways(@nodes, end_of(@nodes, path), @length - path.size)
}

proof fn range_is_in_total(walks: Walks, path: [Step]) {
  require is_path(walks.nodes, path), path.size <= walks.length

  claim 0 <= walks.count_before(path) and walks.range_end(path) <= walks.count()

  if path.size > 0 {
    range_is_in_total(walks, path[..path.size - 1])
    last_step_narrows(walks, path)
  }
}

proof fn ranges_are_apart(walks: Walks, a: [Step], b: [Step]) {
  require is_path(walks.nodes, a), is_path(walks.nodes, b)
  require a.size == b.size, a.size <= walks.length, a != b

  claim walks.range_end(a) <= walks.count_before(b) or walks.range_end(b) <= walks.count_before(a)

  last = a.size - 1
  if a[..last] == b[..last] {
    node = end_of(walks.nodes, a[..last])
    steps_are_in_order(walks.nodes, node, a[last], b[last], walks.length - a.size)

    // Either step may be the earlier one.
    steps_are_in_order(walks.nodes, node, b[last], a[last], walks.length - a.size)
  } else {
    ranges_are_apart(walks, a[..last], b[..last])
    last_step_narrows(walks, a)
    last_step_narrows(walks, b)
  }
}

proof fn last_step_narrows(walks: Walks, path: [Step]) {
  require is_path(walks.nodes, path), 0 < path.size <= walks.length

  claim walks.count_before(path[..path.size - 1]) <= walks.count_before(path)
  claim walks.range_end(path) <= walks.range_end(path[..path.size - 1])
}

proof fn steps_are_in_order(nodes: [Node], node: Int, a: Step, b: Step, left: Int) {
  require is_step(nodes, node, a), is_step(nodes, node, b)

  claim if a.edge < b.edge or (a.edge == b.edge and a.choice < b.choice) {
    ways_before(nodes, node, a, left) + ways(nodes, target_of(nodes, node, a), left)
      <= ways_before(nodes, node, b, left)
  }
}

// A label with no edge rules out every walk that starts that way.
proof fn start_is_a_path(nodes: [Node], labels: [Int], size: Int) {
  require 0 <= size <= labels.size

  claim if is_path(nodes, steps_for(nodes, labels)) {
    is_path(nodes, steps_for(nodes, labels[..size]))
  }

  if size < labels.size { start_is_a_path(nodes, labels[..labels.size - 1], size) }
}

// Makes a step from a proof's numbers, which have no limits.
pub spec fn Step.nearest(edge: Int, choice: Int) -> Step {
  Step { edge: edge.clamp(0, 1 << 56), choice: choice.clamp(0, 1 << 56) }
}
