// Prints an SVG sheet of three solved mazes, with doors in their outer walls. Its one argument is a
// seed, which is 1 if left out.

import markup
import mazes { Cell, Circle, Doors, Fixed, Grid, Maze, carve }
import random { Rng }
import ./drawing

fn doors_among(cells: [Cell]) -> Doors { Doors { entrances: cells, exits: cells } }

// A square maze that's built around a straight corridor, with a wall along each side.
fn corridor_maze(edit rng: Rng) -> Html {
  grid = Grid.square(17, 17)
  var fixed = Fixed {}
  for column in 3..=13 {
    cell = grid.cell(column, 8)
    fixed.passages.push((cell, grid.cell(column + 1, 8)))
    fixed.walls.push((cell, grid.cell(column, 7)))
    fixed.walls.push((cell, grid.cell(column, 9)))
  }

  maze = carve(grid.layout, :backtracking, edit rng, fixed, doors_among(grid.rim()))
  captioned(drawing.square(grid, maze), "Backtracking, around a fixed corridor", maze)
}

fn honeycomb_maze(edit rng: Rng) -> Html {
  grid = Grid.hexagonal(15, 17)
  var maze = carve(grid.layout, :merging, edit rng, doors: doors_among(grid.rim()))
  loops = maze.remove_dead_ends(edit rng, max_loops: 6, keep_solution: true)
  captioned(drawing.hexagonal(grid, maze), "Merging regions, with {loops} loops", maze)
}

fn round_maze(edit rng: Rng) -> Html {
  circle = Circle.new(10)
  maze = carve(circle.layout, :loop_erased_walk, edit rng, doors: doors_among(circle.rim()))
  captioned(drawing.circular(circle, maze), "Loop-erased walking", maze)
}

fn captioned(picture: Html, title: Str, maze: Maze) -> Html {
  solution = maze.solution
  """
    {picture}
    <text x="50" y="108" font-weight="bold">{title}</text>
    <text x="50" y="114">{solution.steps()} steps, {solution.difficulty()} wrong turns</text>
    """
}

fn sheet(seed: Int) -> Html {
  var rng = random.new(seed)
  """
    <svg xmlns="http://www.w3.org/2000/svg" viewBox="0 0 340 130" font-family="sans-serif" font-size="4" text-anchor="middle">
    <rect width="340" height="130" fill="#fdfbf6"/>
    <g transform="translate(10 10)">{corridor_maze(edit rng)}</g>
    <g transform="translate(120 10)">{honeycomb_maze(edit rng)}</g>
    <g transform="translate(230 10)">{round_maze(edit rng)}</g>
    </svg>
    """
}

fn read_seed() -> Int? {
  match Env.args() {
    [] => 1
    [seed] => seed.to_int()
    else => none
  }
}

fn main() -> u8 {
  seed = read_seed() else {
    Log.line("usage: demo [SEED], where SEED is a whole number")
    return 2
  }

  Console.print(sheet(seed).xml())
  0
}
