// Checks how much work carving takes. Every step of a walk uses a random number, so counting those
// measures the work, and gives the same answer on any machine.

import mazes { Fixed, Grid, Layout, Style, carve }
import random

// A plain grid takes up to about 5 for each of its borders.
const most_numbers_per_border = 20

fn is_quick(layout: Layout, style: Style, fixed: Fixed, seed: Int) -> Bool {
  var rng = random.new(seed), replay = random.new(seed)
  _ = carve(layout, style, edit rng, fixed)
  first_unused = rng.next()
  for _ in 0..=most_numbers_per_border * layout.borders.size {
    if replay.next() == first_unused { return true }
  }

  false
}

test "it's quick to carve one corner of a maze again, keeping the other walls" {
  grid = Grid.square(100, 100)
  var rng = random.new(1)
  walls = carve(grid.layout, :backtracking, edit rng).walls().filter(((a, _)) => {
    (column, row) = grid.place(a)
    column >= 10 or row >= 10
  })

  expect is_quick(grid.layout, each(Style.all), Fixed { walls }, 1)
}
