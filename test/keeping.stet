// Keeps the solution in large mazes, both open and with long, narrow parts, and prints how long
// that took.

import mazes { Cell, Doors, Fixed, Grid, Layout, Maze, Pair, Style, carve }
import random { Rng }
import ./samples { on_rim }

type Shape { name: Text, layout: Layout, fixed: Fixed = Fixed {}, doors: Doors = Doors {} }

fn between(entrance: Cell, exit: Cell) -> Doors { Doors { entrances: [entrance], exits: [exit] } }

fn open_squares(size: Int) -> Shape {
  grid = Grid.square(size, size)
  Shape { name: "{size} by {size}", layout: grid.layout, doors: on_rim(grid) }
}

// Fixed walls make one lane, 5 cells wide, that winds to and fro. The exit is halfway along.
fn lane(size: Int) -> Shape {
  grid = Grid.square(size, size)
  var walls = List<Pair>()
  for row in 4..size - 1 by 5 {
    first = if row % 10 == 4 { 0 } else { 5 }
    for column in first..first + size - 5 {
      walls.push((grid.cell(column, row), grid.cell(column, row + 1)))
    }
  }

  doors = between(0, grid.cell(size / 2, size / 2))
  Shape { name: "a lane of {size} by {size}", layout: grid.layout, fixed: Fixed { walls }, doors }
}

fn strip() -> Shape {
  Shape { name: "a strip", layout: Grid.square(100_000, 3).layout, doors: between(0, 50_000) }
}

fn cross() -> Shape {
  var cells = List<(Int, Int)>()
  for along in -25_000..25_005 {
    for across in 0..5 {
      cells.push((along, across))
      if not 0 <= along < 5 { cells.push((across, along)) }
    }
  }

  Shape { name: "a cross", layout: Layout.of(cells, ((x, y)) => [(x + 1, y), (x, y + 1)]) }
}

// Corridors of any width, and a few halls. Each begins beside a row of an earlier one, so they
// branch, but never meet again. Either door may be anywhere, or left out.
fn draw_branches(seed: Int) -> Shape {
  var rng = random.new(seed), touching = List<Pair>(), cell_count = 0
  while cell_count < 300_000 {
    width = if rng.chance(0.2) { rng.between(50, 200) } else { rng.between(2, 10) }
    length = rng.between(10_000, 150_000) / width
    part = if rng.chance(0.5) { Grid.square(width, length) } else { Grid.hexagonal(width, length) }
    for (a, b) in part.layout.borders { touching.push((cell_count + a, cell_count + b)) }
    if cell_count > 1 {
      beside = rng.below(cell_count - 1)
      touching.extend([(beside, cell_count), (beside + 1, cell_count + 1)])
    }

    cell_count += part.layout.cell_count
  }

  doors = Doors {
    entrances: draw_door(cell_count, edit rng),
    exits: draw_door(cell_count, edit rng),
  }

  Shape { name: "branches {seed}", layout: Layout.new(cell_count, touching), doors }
}

fn draw_door(cell_count: Int, edit rng: Rng) -> List<Cell>? {
  if rng.chance(0.3) { none } else { [rng.below(cell_count)] }
}

// Spreads out from the entrance a step at a time, counting the shortest ways to each cell.
fn is_only_shortest_way(maze: Maze) -> Bool {
  solution = maze.solution
  var seen = Set.of([solution.entrance]), ways = Map.of_pairs([(solution.entrance, 1)])
  for _ in 0..solution.steps() {
    var beyond = Map<Int, Int>()
    for cell, count in ways {
      for other in maze.neighbors(cell) {
        // There may be more ways than an Int can count, and two are enough to know.
        if not seen.has(other) { beyond[other] = min((beyond.get(other) else 0) + count, 2) }
      }
    }

    seen.extend(beyond.keys())
    ways = beyond
  }

  ways.get(solution.exit) == 1
}

fn distances_from(maze: Maze, start: Cell) -> List<Int> {
  var distances = List.filled(maze.layout.cell_count, -1), queue = Deque<Cell>()
  distances[start] = 0
  queue.push_back(start)
  while queue.pop_front() is some(cell) {
    for other in maze.neighbors(cell) {
      if distances[other] >= 0 { continue }
      distances[other] = distances[cell] + 1
      queue.push_back(other)
    }
  }

  distances
}

// Whether some dead end has a wall that isn't fixed, and would only give a longer way.
fn has_needless_dead_end(maze: Maze) -> Bool {
  from_entrance = distances_from(maze, maze.solution.entrance)
  from_exit = distances_from(maze, maze.solution.exit)
  fixed = Set.of(maze.fixed.walls)
  maze.walls().any(((a, b)) => {
    steps = 1 + min(from_entrance[a] + from_exit[b], from_entrance[b] + from_exit[a])
    (maze.neighbors(a).size == 1 or maze.neighbors(b).size == 1)
      and not fixed.has((a, b))
      and steps > maze.solution.steps()
  })
}

// Any `limit` is on the time to carve the maze and add its loops.
fn keep_solution(shape: Shape, style: Style, limit: Duration?) {
  name = "{shape.name}, {style}"
  var rng = random.new(1)
  started = Clock.monotonic()
  var maze = carve(shape.layout, style, edit rng, shape.fixed, shape.doors)
  (route, dead_ends) = (copy maze.solution.route, maze.dead_ends().size)
  loops = maze.remove_dead_ends(edit rng, keep_solution: true)
  took = Clock.monotonic() - started

  Console.print("{name}: {loops} loops that keep the solution, in {took.ms()} ms")
  if maze.solution.route != route { panic("{name}: the solution changed") }
  if not is_only_shortest_way(maze) { panic("{name}: another way is as short") }
  if has_needless_dead_end(maze) { panic("{name}: a dead end could have been removed") }
  if maze.dead_ends().size > dead_ends / 2 { panic("{name}: most dead ends are left") }
  if limit is some(most) and took >= most { panic("{name}: that's too slow") }
}

fn main() {
  for style in Style.all { keep_solution(open_squares(300), style, 10s) }
  keep_solution(open_squares(1_000), :merging, limit: none)

  // Loop-erased walking is left out, since it's slow to carve these.
  for seed in 0..12 {
    keep_solution(draw_branches(seed), if seed % 3 == 0 { :backtracking } else { :merging }, 5s)
  }

  keep_solution(lane(500), :merging, 5s)
  keep_solution(strip(), :merging, 5s)
  keep_solution(cross(), :merging, 10s)
  keep_solution(lane(1_000), :merging, 10s)
}
