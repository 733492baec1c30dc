import ./argument { Node }

fn route(uses: [List<Int>], goal: Int) -> List<Int> {
  route_to(Argument(uses.map(bases => Node { uses: bases })), goal)
}

test "a lemma that's stated first is read after its proof, and the rest is left out" {
  // An assumption, a lemma, its two steps, a remark, and a theorem.
  expect route([[], [3], [0], [2], [0], [1]], 5) == [0, 2, 3, 1, 5]
}

test "passages that don't depend on each other keep the author's order" {
  expect route([[], [0], [1], [], [3, 2]], 4) == [0, 1, 2, 3, 4]
}

test "a loop's passages stay together, after what they need" {
  expect route([[2, 4], [3, 4], [0], [1], [], [0, 1]], 5) == [4, 0, 2, 1, 3, 5]
}

expect route([[], []], 1) == [1]
