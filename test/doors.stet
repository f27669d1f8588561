// Tries doors, and loops that keep the solution, on large mazes.

import mazes { Doors, Grid, Maze, Style, carve }
import random

fn on_rim(grid: Grid) -> Doors { Doors { entrances: grid.rim(), exits: grid.rim() } }

// Spreads out from the entrance a step at a time, counting the shortest ways to each cell.
pub fn is_only_shortest_way(maze: Maze) -> Bool {
  solution = maze.solution
  var seen = Set.of([solution.entrance]), ways = Map.of_pairs([(solution.entrance, 1)])
  for _ in 0..solution.steps() {
    var beyond = Map<Int, Int>()
    for cell, count in ways {
      for other in maze.neighbors(cell) {
        // There may be more ways than an Int can count, and two are enough to know.
        if not seen.has(other) { beyond[other] = min((beyond.get(other) else 0) + count, 2) }
      }
    }

    seen.extend(beyond.keys())
    ways = beyond
  }

  ways.get(solution.exit) == 1
}

// Returns how long it took to carve the maze and add its loops.
fn keep_solution(grid: Grid, style: Style) -> Duration {
  name = "{grid.columns} by {grid.rows}, {style}"
  var rng = random.new(1)
  started = Clock.monotonic()
  var maze = carve(grid.layout, style, edit rng, doors: on_rim(grid))
  (before, dead_ends) = (copy maze.solution, maze.dead_ends().size)
  loops = maze.remove_dead_ends(edit rng, keep_solution: true)
  took = Clock.monotonic() - started

  if maze.solution.route != before.route { panic("{name}: the solution changed") }
  if not is_only_shortest_way(maze) { panic("{name}: another way is as short") }
  if maze.dead_ends().size > dead_ends / 2 { panic("{name}: most dead ends are left") }
  Console.print("{name}: {loops} loops that keep the solution, in {took.ms()} ms")
  took
}

// Each time is the best of three, so that a busy machine doesn't decide the answer.
fn compare_carving(grid: Grid, style: Style) {
  var plain_time = 1h, doors_time = 1h
  for _ in 0..3 {
    var rng = random.new(1), same = random.new(1)
    started = Clock.monotonic()
    plain = carve(grid.layout, style, edit rng)
    halfway = Clock.monotonic()
    with_doors = carve(grid.layout, style, edit same, doors: on_rim(grid))
    doors_time = min(doors_time, Clock.monotonic() - halfway)
    plain_time = min(plain_time, halfway - started)
    if with_doors.passages() != plain.passages() { panic("{style}: doors changed the passages") }
  }

  Console.print("{style}: carved in {plain_time.ms()} ms, or {doors_time.ms()} ms with doors")
  if doors_time > plain_time * 2 { panic("{style}: doors more than doubled the time") }
}

fn main() {
  million = Grid.square(1_000, 1_000)
  for style in Style.all {
    if keep_solution(Grid.square(300, 300), style) >= 10s { panic("{style}: that's too slow") }
    compare_carving(million, style)
  }

  _ = keep_solution(million, :merging)
}
