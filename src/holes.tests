// A square 0 1 2 3, with a roof 4 over its side 0 1, and a longer way 2 5 6 0 around node 3.
fn house() -> Graph {
  Graph(7, [(0, 1), (1, 2), (2, 3), (3, 0), (0, 4), (4, 1), (2, 5), (5, 6), (6, 0)])
}

test "the check accepts a hole from any start and in either direction" {
  expect is_hole(house(), [0, 1, 2, 3]) and is_hole(house(), [2, 1, 0, 3])
  expect is_hole(house(), [5, 6, 0, 3, 2])
}

test "the check rejects a triangle, a path, a repeat and a loop with an edge across it" {
  expect not is_hole(house(), []) and not is_hole(house(), [0, 1, 4])
  expect not is_hole(house(), [1, 2, 5, 6])
  expect not is_hole(house(), [0, 1, 2, 1]) and not is_hole(house(), [0, 1, 2, 3, 0, 1, 2, 3])
  expect not is_hole(house(), [0, 4, 1, 2, 3])
}

test "a corner is closed by the shortest way around" {
  expect through(house(), Corner { node: 1, left: 0, right: 2 }) == [1, 0, 3, 2]
  expect through(house(), Corner { node: 5, left: 2, right: 6 })?.size == 5
}

test "a corner that's on no hole finds none" {
  expect through(house(), Corner { node: 1, left: 4, right: 2 }) is none
}
