test "the shortest of several paths is the one that's given" {
  subcontractors: List<List<Size>> = [[1, 3], [2], [3], [], [0]]
  found = reach(subcontractors, [0])
  expect found.lengths == [1, 2, 3, 2, 0]
  expect found.chain_to(3) == [0, 3] and found.chain_to(2) == [0, 1, 2]
}

test "a loop of firms is followed once" {
  subcontractors: List<List<Size>> = [[1], [2], [0]]
  expect reach(subcontractors, [1, 1]).chain_to(0) == [1, 2, 0]
}

test "a service with no suppliers relies on nobody" {
  subcontractors: List<List<Size>> = [[1], []]
  expect reach(subcontractors, []).lengths == [0, 0]
}
