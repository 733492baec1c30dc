// 1 and 2 use 0, 3 uses both of them, and 4 stands apart.
const diamond: List<List<Int>> = [[], [0], [0], [1, 2], []]

test "a spread goes up every link, and never down one" {
  expect Links(diamond).spread(0, []) == [true, true, true, true, false]
  expect Links(diamond).spread(1, []) == [false, true, false, true, false]
}

test "a stop only blocks the chains that pass through it" {
  expect Links(diamond).spread(0, [1]) == [true, false, true, true, false]
  expect Links(diamond).spread(0, [1, 2]) == [true, false, false, false, false]
}

test "a spread goes once round a loop" {
  expect Links([[2], [0], [1], [2]]).spread(1, []) == [true, true, true, true]
}
