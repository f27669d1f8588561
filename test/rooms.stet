// Opens rooms in large mazes and brings those back, and prints how long that took.

import mazes { Circle, Grid, Layout, Maze, Pair, Style, carve, restore }
import random

// Opens a room of every cell. Returns how many walls it opened, and how long it took with carving.
fn open_all(name: Str, layout: Layout, style: Style) -> (Int, Duration) {
  var rng = random.new(1)
  started = Clock.monotonic()
  var maze = carve(layout, style, edit rng)
  carved = Clock.monotonic()
  opened = maze.open_room(List.filled_by(layout.cell_count, cell => cell))
  finished = Clock.monotonic()

  if not maze.walls().is_empty() { panic("{name}: a wall is left") }
  if maze.loop_count != opened.size { panic("{name}: wrong count of loops") }
  times = "carved in {(carved - started).ms()} ms, room in {(finished - carved).ms()} ms"
  Console.print("{name}, {style}: {times}")
  if style == :merging { bring_back(name, maze) }
  (opened.size, finished - started)
}

fn bring_back(name: Str, maze: Maze) {
  passages = maze.passages().reversed()
  started = Clock.monotonic()
  back = restore(maze.layout, passages, maze.solution.entrance, maze.solution.exit)
  Console.print("{name}: brought back in {(Clock.monotonic() - started).ms()} ms")
  if back.solution != maze.solution or back.loop_count != maze.loop_count {
    panic("{name}: another maze came back")
  }
}

fn all_touching(cell_count: Int) -> Layout {
  var touching = List<Pair>()
  for a in 0..cell_count {
    for b in a + 1..cell_count { touching.push((a, b)) }
  }

  Layout.new(cell_count, touching)
}

fn main() {
  million = Grid.square(1_000, 1_000).layout
  for style in Style.all {
    (opened, took) = open_all("a million squares", million, style)
    if opened != 998_001 { panic("{style}: it opened {opened} walls") }
    if took >= 10s { panic("{style}: that's too slow") }
  }

  _ = open_all("a million hexagons", Grid.hexagonal(1_000, 1_000).layout, :merging)
  _ = open_all("480 rings", Circle.new(480).layout, :merging)
  _ = open_all("2,000 cells that all touch", all_touching(2_000), :merging)
}
