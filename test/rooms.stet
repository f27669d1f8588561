// Opens rooms in large mazes, and prints how long that took.

import mazes { Circle, Grid, Layout, Style, carve }
import random
import ./samples { around_hubs }

// Opens a room of every cell. Returns how many walls it opened, and how long it took with carving.
fn open_all(name: Str, layout: Layout, style: Style) -> (Int, Duration) {
  var rng = random.new(1)
  started = Clock.monotonic()
  var maze = carve(layout, style, edit rng)
  carved = Clock.monotonic()
  opened = maze.open_room(List.filled_by(layout.cell_count, cell => cell))
  finished = Clock.monotonic()

  if not maze.walls().is_empty() { panic("{name}: a wall is left") }
  if maze.loop_count != opened.size { panic("{name}: wrong count of loops") }
  times = "carved in {(carved - started).ms()} ms, room in {(finished - carved).ms()} ms"
  Console.print("{name}, {style}: {times}")
  (opened.size, finished - started)
}

fn main() {
  million = Grid.square(1_000, 1_000).layout
  for style in Style.all {
    (opened, took) = open_all("a million squares", million, style)
    if opened != 998_001 { panic("{style}: it opened {opened} walls") }
    if took >= 10s { panic("{style}: that's too slow") }
  }

  _ = open_all("a million hexagons", Grid.hexagonal(1_000, 1_000).layout, :merging)
  _ = open_all("480 rings", Circle.new(480).layout, :merging)
  _ = open_all("2,000 cells that all touch", around_hubs(2_000, 2_000), :merging)
}
