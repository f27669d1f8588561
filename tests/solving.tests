import mazes { Doors, Fixed, Grid, Layout, Maze, Pair, Solution, Style, carve }
import random
import ./checks { check_solution }
import ./model { Sketch, distance }
import ./samples { Trial, spiral }

// The borders have no loop, so they all become passages.
fn only_maze(cell_count: Int, borders: [Pair]) -> Maze {
  var rng = random.new(1)
  carve(Layout.new(cell_count, borders), :backtracking, edit rng)
}

test "one cell is both the entrance and the exit" {
  expect only_maze(1, []).solution
    == Solution { entrance: 0, exit: 0, route: [0], wrong_turns: [0] }
}

//     0
//     |
// 1-2-3-4-5
//     |
//     6
test "each side passage is a wrong turn, except at the exit" {
  maze = only_maze(7, [(1, 2), (2, 3), (3, 4), (4, 5), (0, 3), (3, 6)])
  expect maze.solution.route == [5, 4, 3, 2, 1]
  expect maze.solution.wrong_turns == [0, 0, 2, 0, 0]
  expect maze.solution.steps() == 4 and maze.solution.difficulty() == 2
  expect maze.solve_between(3, 4).wrong_turns == [3, 0]
  expect maze.solve_between(4, 3).wrong_turns == [1, 0]
}

test "no two cells are farther apart than the entrance and exit" (sketch: Sketch, style: Style) {
  Trial { request, maze, .. } = Trial.of(sketch, style, draws_doors: false) else return
  passages = maze.passages()
  check_solution(passages, request.cell_count, maze.solution)
  for a in 0..request.cell_count {
    for b in 0..request.cell_count {
      expect distance(passages, a, b) <= maze.solution.steps()

      solution = maze.solve_between(a, b)
      expect solution.entrance == a and solution.exit == b
      check_solution(passages, request.cell_count, solution)
    }
  }
}

// 0 - 1 - 2
// :   |   |
// 3 - 4   5
test "the order of the fixed passages doesn't change the way through a room" {
  var rng = random.new(each(0..3))
  style = each(Style.all)
  doors = Doors { entrances: [0], exits: [4] }
  for passages in arrangements([(1, 4), (3, 4), (0, 1), (1, 2), (2, 5)]) {
    var maze = carve(Grid.square(3, 2).layout, style, edit rng, Fixed { passages }, doors)
    _ = maze.open_room([0, 3])
    expect maze.solution
      == Solution { entrance: 0, exit: 4, route: [0, 1, 4], wrong_turns: [0, 1, 0] }
    expect maze.solve_between(3, 1).route == [3, 0, 1]
    expect maze.solve_between(5, 3).route == [5, 2, 1, 0, 3]
  }
}

// Returns the pairs in every order, with each of them either way round.
fn arrangements(pairs: [Pair]) -> List<List<Pair>> {
  [(a, b), ..] = pairs else return [[]]
  var found = List<List<Pair>>()
  for rest in arrangements(pairs[1..]) {
    for at in 0..=rest.size {
      for pair in [(a, b), (b, a)] { found.push(rest[..at] + [pair] + rest[at..]) }
    }
  }

  found
}

test "across an open room, each step goes to the lowest cell that's nearer the exit" {
  var rng = random.new(each(0..3))
  var maze = spiral(Doors { entrances: [0], exits: [8] }, each(Style.all), edit rng)
  _ = maze.open_room([0, 1, 2, 3, 4, 5, 6, 7, 8])
  expect maze.solution
    == Solution { entrance: 0, exit: 8, route: [0, 1, 2, 5, 8], wrong_turns: [0, 0, 0, 1, 0] }
  expect maze.solve_between(8, 0).route == [8, 5, 2, 1, 0]
  expect maze.solve_between(6, 2).route == [6, 3, 0, 1, 2]
}
