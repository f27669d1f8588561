test "the lowest of the farthest cells is found" {
  expect farthest([2, 1, 0, 2, 3]) == 4
  expect farthest([0, 1, 2, 2, 1]) == 2
}

test "only the cells that are allowed count, in whatever order they're listed" {
  expect farthest([2, 1, 0, 2, 3], among: [3, 1, 0, 3]) == 0
}
