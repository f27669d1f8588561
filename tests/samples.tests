// Small mazes for tests to start from, and helpers for the tests that use them.

import mazes { Doors, Fixed, Grid, Maze, Pair, Style, carve }
import random { Rng }
import ./model { Request, Sketch, draw_doors }

pub fn along(cells: [Int]) -> List<Pair> {
  List.filled_by(cells.size - 1, at => (cells[at], cells[at + 1]))
}

// 0 - 1 - 2
//         |
// 3 - 4   5
// |       |
// 6 - 7 - 8
pub fn spiral_passages() -> List<Pair> { along([0, 1, 2, 5, 8, 7, 6, 3, 4]) }

pub fn spiral(doors: Doors, style: Style, edit rng: Rng) -> Maze {
  carve(Grid.square(3, 3).layout, style, edit rng, Fixed { passages: spiral_passages() }, doors)
}

// 0 - 1 - 2
// |   |   |
// 3   4   5
// |   |   |
// 6   7   8
pub fn comb_passages() -> List<Pair> { along([6, 3, 0, 1, 2, 5, 8]) + along([1, 4, 7]) }

pub fn comb(doors: Doors, style: Style, edit rng: Rng) -> Maze {
  carve(Grid.square(3, 3).layout, style, edit rng, Fixed { passages: comb_passages() }, doors)
}

pub fn on_rim(grid: Grid) -> Doors { Doors { entrances: grid.rim(), exits: grid.rim() } }

pub fn ends_and_steps(maze: Maze) -> (Int, Int, Int) {
  (maze.solution.entrance, maze.solution.exit, maze.solution.steps())
}

// A sketch's request, the maze that was carved for it, and the random numbers that are left.
pub data Trial { request: Request, maze: Maze, rng: Rng }

// Returns none if the request is refused.
pub fn Trial.of(sketch: Sketch, style: Style, draws_doors: Bool) -> Trial? {
  var rng = random.new(sketch.seed), request = sketch.request()
  if draws_doors { request.doors = draw_doors(sketch.cell_count, edit rng) }
  layout = request.layout()
  maze = carve(layout, style, edit rng, request.fixed, request.doors) catch _ { return none }
  Trial { request, maze, rng }
}
