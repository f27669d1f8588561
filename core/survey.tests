test "a passage is open both ways, and only opens once" {
  passages = Passages.of(3, [(0, 1), (1, 0), (1, 2)])
  expect passages.exits == [[1], [0, 2], [1]]
  expect passages.is_open(0, 1) and passages.is_open(1, 0)
  expect not passages.is_open(0, 2) and not passages.is_open(0, each(-1, 0, 3))
}

test "a survey of a tree reaches every cell and uses every passage" {
  passages = Passages.of(5, [(0, 1), (1, 2), (1, 3), (3, 4)])
  survey = Survey.of(passages, 2)
  expect survey.distances == [2, 1, 0, 2, 3]
  expect survey.route_from(4) == [4, 3, 1, 2] and survey.route_from(2) == [2]
  expect survey.reaches_all() and survey.uses_all(passages)
}

test "a survey takes the short way round a loop, and leaves a passage unused" {
  passages = Passages.of(5, [(0, 1), (1, 2), (2, 3), (3, 4), (4, 0)])
  survey = Survey.of(passages, 0)
  expect survey.route_from(3) == [3, 4, 0]
  expect survey.distances == [0, 1, 2, 2, 1]
  expect survey.reaches_all() and not survey.uses_all(passages)
}

test "a survey misses a cell that's cut off" {
  survey = Survey.of(Passages.of(3, [(0, 2)]), 0)
  expect survey.distances == [0, unreached, 1] and not survey.reaches_all()
}
