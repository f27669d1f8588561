test "a message names the cells, but not all of a great many" {
  expect "{Refusal.not_touching([(0, 4), (2, 3)])}" == "these cells don't touch: (0, 4), (2, 3)"

  many = Refusal.cut_off(CutOff { cells: List.filled_by(100, cell => cell), walls: [] })
  expect "{many}".ends_with(": 0, 1, 2, 3, 4, 5, 6, 7, 8, 9, 10, 11 and 88 more")

  dozen = Refusal.unknown_cells(List.filled_by(12, cell => cell))
  expect "{dozen}".ends_with(", 10, 11")
}

test "each kind of refusal has its own message" {
  expect "{Refusal.unknown_cells([-1, 9])}" == "the layout doesn't have these cells: -1, 9"
  expect "{Refusal.wall_and_passage([(0, 1)])}"
    == "these are fixed as both wall and passage: (0, 1)"
  expect "{Refusal.passage_loop([2, 0, 1])}"
    == "fixed passages form a loop through these cells: 2, 0, 1"
  expect "{Refusal.cut_off(CutOff { cells: [3], walls: [(2, 3)] })}"
    == "these cells are cut off from the rest: 3"
  expect "{Refusal.no_entrance}" == "no cell is allowed as the entrance"
  expect "{Refusal.no_exit}" == "no cell is allowed as the exit"
}
