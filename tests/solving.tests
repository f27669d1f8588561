import mazes { Layout, Maze, Pair, Solution, Style, carve }
import random
import ./model { Sketch, check_solution, distance }

// The borders have no loop, so they all become passages.
fn only_maze(cell_count: Int, borders: [Pair]) -> Maze {
  var rng = random.new(1)
  carve(Layout.new(cell_count, borders), :backtracking, edit rng)
}

test "one cell is both the entrance and the exit" {
  expect only_maze(1, []).solution
    == Solution { entrance: 0, exit: 0, route: [0], wrong_turns: [0] }
}

//     0
//     |
// 1-2-3-4-5
//     |
//     6
test "each side passage is a wrong turn, except at the exit" {
  maze = only_maze(7, [(1, 2), (2, 3), (3, 4), (4, 5), (0, 3), (3, 6)])
  expect maze.solution.route == [5, 4, 3, 2, 1]
  expect maze.solution.wrong_turns == [0, 0, 2, 0, 0]
  expect maze.solution.steps() == 4 and maze.solution.difficulty() == 2
  expect maze.solve_between(3, 4).wrong_turns == [3, 0]
  expect maze.solve_between(4, 3).wrong_turns == [1, 0]
}

test "no two cells are farther apart than the entrance and exit" (sketch: Sketch, style: Style) {
  request = sketch.request()
  layout = request.layout()
  var rng = random.new(sketch.seed)
  maze = carve(layout, style, edit rng, request.fixed) catch _ { return }

  passages = maze.passages()
  check_solution(passages, request.cell_count, maze.solution)
  for a in 0..request.cell_count {
    for b in 0..request.cell_count {
      expect distance(passages, a, b) <= maze.solution.steps()

      solution = maze.solve_between(a, b)
      expect solution.entrance == a and solution.exit == b
      check_solution(passages, request.cell_count, solution)
    }
  }
}
