import random

// Label 0 stays at the start, labels 1 and 2 move to the only final node, and label 3 comes back.
fn there_and_back() -> List<Node> {
  [
    Node {
      depth: 0,
      is_final: false,
      edges: [
        Edge { first_label: 0, width: 1, target: 0 },
        Edge { first_label: 1, width: 2, target: 1 },
      ],
    },
    Node { depth: 1, is_final: true, edges: [Edge { first_label: 3, width: 1, target: 0 }] },
  ]
}

fn Walks.spelled(self, number: Nat) -> Text {
  @labels(@at(number)).map(label => "{label}").join("")
}

test "the walks are numbered in the order of their steps" {
  walks = Walks.new(there_and_back(), 3)
  expect walks.total() == Nat.from_u64(6)
  spelled = List.filled_by(6, number => walks.spelled(Nat.from_u64(u64(number))))
  expect spelled == ["001", "002", "131", "132", "231", "232"]
}

test "there's no walk if no final node is in reach" {
  expect Walks.new(there_and_back(), 0).total().is_zero()
}

test "numbers can be larger than a machine word" {
  digits = Node { depth: 0, is_final: true, edges: [Edge { first_label: 0, width: 10, target: 0 }] }
  walks = Walks.new([digits], 40)
  expect walks.total() == Nat.from_u64(10).pow(40)

  decimal = "3141592653589793238462643383279502884197"
  expect walks.spelled(Nat.parse_decimal(decimal) else panic("not a number")) == decimal
}

// Both nodes nearly always have enough edges for subtotals. Some labels have no edge, and in
// the last step, long stretches of edges have no way to finish.
test "walks through many edges are numbered in the order of their labels" (seed: Int) {
  set_time_limit(120s)

  var rng = random.new(seed)
  nodes = List.filled_by(2, depth => Node {
    depth,
    is_final: depth == 0,
    edges: List.filled_by(rng.between(many_edges - 1, 200), at => Edge {
      first_label: 3 * at,
      width: rng.between(1, 3),
      target: if at / 70 == depth { 1 } else { rng.below(2) },
    }),
  })

  // Tries each first label, with a few of the labels that can follow it.
  walks = Walks.new(nodes, 2)
  var number = 0
  for first in 0..600 {
    edge = nodes[0].edges.first_where(edge => 0 <= first - edge.first_label < edge.width) else {
      expect walks.follow([first, 0]) is none
      continue
    }

    seconds = nodes[edge.target].edges
      .filter(last => last.target == 0)
      .flat_map(last => List.filled_by(last.width, choice => last.first_label + choice))
    for at in [0, rng.below(seconds.size), seconds.size - 1] {
      walk = walks.at(Nat.from_u64(u64(number + at)))
      expect walks.labels(walk) == [first, seconds[at]]
      expect walks.follow([first, seconds[at]]) == walk
      expect walks.number_of(walk) == Nat.from_u64(u64(number + at))
    }

    number += seconds.size
  }

  expect walks.total() == Nat.from_u64(u64(number))
}
