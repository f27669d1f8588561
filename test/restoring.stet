// Brings back large mazes, and prints how long that took.

import mazes { Circle, Grid, Layout, carve, restore }
import random
import ./samples { around_hubs }

// The maze is one room, so it has as many passages as the layout allows.
fn bring_back(name: Str, layout: Layout) {
  var rng = random.new(1)
  var maze = carve(layout, :merging, edit rng)
  _ = maze.open_room(List.filled_by(layout.cell_count, cell => cell))

  passages = maze.passages().reversed()
  started = Clock.monotonic()
  back = restore(layout, passages, maze.solution.entrance, maze.solution.exit)
  Console.print("{name}: brought back in {(Clock.monotonic() - started).ms()} ms")
  if back.solution != maze.solution or back.loop_count != maze.loop_count {
    panic("{name}: another maze came back")
  }
}

fn main() {
  bring_back("a million squares", Grid.square(1_000, 1_000).layout)
  bring_back("a million hexagons", Grid.hexagonal(1_000, 1_000).layout)
  bring_back("480 rings", Circle.new(480).layout)
  bring_back("2,000 cells that all touch", around_hubs(2_000, 2_000))
}
