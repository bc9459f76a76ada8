// Label 0 stays at the start, labels 1 and 2 move to the only final node, and label 3 comes back.
fn there_and_back() -> List<Node> {
  [
    Node {
      depth: 0,
      is_final: false,
      edges: [
        Edge { first_label: 0, width: 1, target: 0 },
        Edge { first_label: 1, width: 2, target: 1 },
      ],
    },
    Node { depth: 1, is_final: true, edges: [Edge { first_label: 3, width: 1, target: 0 }] },
  ]
}

fn Walks.spelled(self, number: Nat) -> Text {
  @labels(@at(number)).map(label => "{label}").join("")
}

test "the walks are numbered in the order of their steps" {
  walks = Walks.new(there_and_back(), 3)
  expect walks.total() == Nat.from_u64(6)
  spelled = List.filled_by(6, number => walks.spelled(Nat.from_u64(u64(number))))
  expect spelled == ["001", "002", "131", "132", "231", "232"]
}

test "there's no walk if no final node is in reach" {
  expect Walks.new(there_and_back(), 0).total().is_zero()
}

test "numbers can be larger than a machine word" {
  digits = Node { depth: 0, is_final: true, edges: [Edge { first_label: 0, width: 10, target: 0 }] }
  walks = Walks.new([digits], 40)
  expect walks.total() == Nat.from_u64(10).pow(40)

  decimal = "3141592653589793238462643383279502884197"
  expect walks.spelled(Nat.parse_decimal(decimal) else panic("not a number")) == decimal
}
