import ./argument { Node }

fn loops_in(uses: [List<Int>]) -> List<List<Int>> {
  find_loops(Argument(uses.map(bases => Node { uses: bases })))
}

expect loops_in([[], [0], [0], [1, 2]]) == []
expect loops_in([[2], [0], [1], [2]]) == [[0, 2, 1]]

test "a figure of eight is shown as two loops" {
  expect loops_in([[1], [0, 2], [1]]) == [[0, 1], [2, 1]]
}

type Few = Int where 0 <= it < 7

test "the search never gives up, and no loop repeats a passage" (links: List<(Few, Few)>) {
  var uses = List.filled(7, List<Int>())
  for (top, base) in links { uses[top].push(base) }
  for found in loops_in(uses) { expect Set.of(found).size == found.size }
}
