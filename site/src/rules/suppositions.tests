import ./argument { Node }

const supposed = Node { kind: :temporary }

fn claim_from(uses: [Int]) -> Node { Node { kind: :assertion, uses: copy uses } }

test "an assumption follows each dependent passage, and stops at the step that discharges it" {
  nodes = [supposed, claim_from([0]), Node { uses: [1], discharges: [0] }, claim_from([2])]
  expect follow_all(Argument(nodes))
    == [Supposition { assumption: 0, dischargers: [2], carriers: [0, 1], escapes: [] }]
}

test "a link that goes round the discharging step brings the assumption with it" {
  nodes = [supposed, Node { uses: [0] }, Node { uses: [1], discharges: [0] }, claim_from([1, 2])]
  found = follow(Argument(nodes), 0)
  expect found.carriers == [0, 1, 3] and found.escapes == [3]
}

test "discharging an inner assumption leaves the outer one" {
  nodes = [supposed, supposed, Node { uses: [0, 1], discharges: [1] }, claim_from([2])]
  expect follow_all(Argument(nodes)).map(found => found.carriers) == [[0, 2, 3], [1]]
}

test "a cited result can't discharge anything" {
  nodes = [supposed, Node { kind: :citation, uses: [0], discharges: [0] }, claim_from([1])]
  expect follow(Argument(nodes), 0).escapes == [2]
}
