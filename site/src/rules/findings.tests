import ./argument { Node }

test "an assumption is unused unless a claim rests on it, however many steps do" {
  assumed = Node { kind: :assumption }
  nodes = [
    assumed, assumed, assumed, Node { kind: :temporary }, Node { kind: :citation },
    Node { uses: [0] }, Node { uses: [1] }, Node { kind: :assertion, uses: [5] },
  ]
  expect unused_assumptions(Argument(nodes)) == [1, 2, 3]
}

test "doubts are ranked by the passages above them, each counted once" {
  doubted = Node { has_open_objection: true }
  nodes = [
    doubted, doubted, doubted,
    Node { uses: [1] }, Node { uses: [1] }, Node { uses: [3, 4] }, Node { uses: [0, 2] },
  ]
  expect ranked_doubts(Argument(nodes)) == [
    Doubt { passage: 1, held_up: [3, 4, 5] },
    Doubt { passage: 0, held_up: [6] },
    Doubt { passage: 2, held_up: [6] },
  ]
}
