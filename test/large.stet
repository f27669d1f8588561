// Carves large and awkward layouts in each style, and prints how long that took.

import mazes { Cell, Circle, Fixed, Grid, Layout, Style, carve }
import random
import ./samples { around_hubs }

fn try_layout(name: Str, layout: Layout, fixed: Fixed = Fixed {}) {
  for style in Style.all {
    var rng = random.new(1)
    started = Clock.monotonic()
    var maze = carve(layout, style, edit rng, fixed)
    carved = Clock.monotonic()
    loops = maze.remove_dead_ends(edit rng)
    finished = Clock.monotonic()

    if maze.passages().size != layout.cell_count - 1 + loops { panic("{name}: wrong passages") }
    if fixed.walls.any(((a, b)) => maze.is_open(a, b)) { panic("{name}: a fixed wall is open") }
    if not fixed.passages.all(((a, b)) => maze.is_open(a, b)) { panic("{name}: a passage is shut") }
    times = "carved in {(carved - started).ms()} ms, loops in {(finished - carved).ms()} ms"
    Console.print("{name}, {style}: {times}")
  }
}

fn try_refusal(name: Str, layout: Layout, fixed: Fixed, responsible: [Cell]) {
  var rng = random.new(1)
  started = Clock.monotonic()
  _ = carve(layout, :merging, edit rng, fixed) catch refusal {
    if refusal.cells() != responsible { panic("{name}: {refusal}") }
    Console.print("{name}: refused in {(Clock.monotonic() - started).ms()} ms")
    return
  }

  panic("{name}: it wasn't refused")
}

fn main() {
  try_layout("a million squares", Grid.square(1_000, 1_000).layout)
  try_layout("a million hexagons", Grid.hexagonal(1_000, 1_000).layout)
  try_layout("480 rings", Circle.new(480).layout)
  try_layout("a thin strip", Grid.square(2, 5_000).layout)
  try_layout("two cells that touch all others", around_hubs(300_000, 2))
  try_layout("2,000 cells that all touch", around_hubs(2_000, 2_000))

  // All that an earlier maze's walls leave is one free patch and a great many corridors.
  square = Grid.square(1_000, 1_000)
  var rng = random.new(2)
  kept = carve(square.layout, :backtracking, edit rng).walls().filter(((a, _)) => {
    (column, row) = square.place(a)
    not (500 <= column < 520 and 500 <= row < 520)
  })

  try_layout("a patch of an earlier maze", square.layout, Fixed { walls: kept })

  // A corridor that's fixed from end to end, which every other cell has a border with.
  grid = Grid.square(100_000, 3)
  passages = List.filled_by(99_999, column => (grid.cell(column, 1), grid.cell(column + 1, 1)))
  walls = List.filled_by(99_999, column => (grid.cell(column, 0), grid.cell(column + 1, 0)))
  try_layout("a long fixed corridor", grid.layout, Fixed { walls, passages })

  top_row = List.filled_by(100_000, column => grid.cell(column, 0))
  below_top_row = top_row.map(cell => (cell, cell + grid.columns))
  try_refusal("a long wall", grid.layout, Fixed { walls: below_top_row }, top_row)

  // The corridor, the top row and a passage at each end make one long loop.
  ring = passages + walls + [below_top_row[0], below_top_row[99_999]]
  two_rows = List.filled_by(200_000, cell => cell)
  try_refusal("a long loop", grid.layout, Fixed { passages: ring }, two_rows)
}
