fn checked(uses: [Int]) -> Node { Node { uses: copy uses, is_checked: true } }

fn standings(nodes: [Node]) -> List<Standing> {
  argument = Argument(nodes)
  argument.all().map(passage => argument.standing(passage))
}

test "one unchecked passage keeps everything above it waiting" {
  nodes = [checked([]), Node { uses: [0] }, checked([1]), checked([2]), checked([0])]
  expect standings(nodes) == [:settled, :unchecked, :waiting, :waiting, :settled]
}

test "an objection shades what rests on it, whether or not that was checked" {
  doubted = Node { ..checked([0]), has_open_objection: true }
  nodes = [checked([]), doubted, checked([1]), Node { uses: [2] }, checked([0])]
  expect standings(nodes) == [:settled, :doubted, :shaded, :shaded, :settled]
  expect Argument(nodes).held_up_by(1) == [2, 3]
}

test "checking every passage of a loop settles none of them" {
  nodes = [checked([1, 3]), checked([0]), checked([1]), checked([])]
  expect standings(nodes) == [:circular, :circular, :circular, :settled]

  argument = Argument(nodes)
  expect argument.all().filter(passage => argument.is_in_loop(passage)) == [0, 1]
}

expect standings([]) == []
