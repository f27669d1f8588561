import mazes { Fixed, Grid, Layout, Pair, Solution, Style, carve }
import random
import ./checks { Round, remove_and_check }
import ./model { Request, Sketch, dead_ends, joins, would_spoil }
import ./odds { Odds, Tally, fits }
import ./samples { Trial }

test "loops keep to the request and to their limits, and don't move any doors" (
  sketch: Sketch,
  style: Style,
  rounds: [Round; 3],
) {
  for draws_doors in [false, true] {
    var trial = Trial.of(sketch, style, draws_doors) else continue
    for round in rounds {
      remove_and_check(trial.request, edit trial.maze, round, edit trial.rng)
    }
  }
}

test "with no limits, a grid is left with no dead ends" {
  var rng = random.new(1)
  style = each(Style.all)
  var maze = carve(Grid.square(20, 20).layout, style, edit rng)
  before = maze.dead_ends().size
  added = maze.remove_dead_ends(edit rng)
  expect added <= before and maze.dead_ends().is_empty()

  // Backtracking only turns back when it's boxed in, so its dead ends don't come in pairs.
  if style != :backtracking { expect added < before }
}

test "the limits are kept to on a large maze, and by default there are none" {
  var rng = random.new(1)
  var maze = carve(Grid.square(100, 100).layout, :merging, edit rng)
  expect maze.remove_dead_ends(edit rng, max_loops: 300, leave: 100) == 300

  _ = maze.remove_dead_ends(edit rng, leave: 2_000)
  expect 1_999 <= maze.dead_ends().size <= 2_000

  expect maze.remove_dead_ends(edit rng) > 1_000 and maze.dead_ends().is_empty()
}

test "a fixed wall keeps its dead ends" {
  var rng = random.new(1)
  var maze = carve(Grid.square(2, 2).layout, :merging, edit rng, Fixed { walls: [(1, 0)] })
  expect maze.remove_dead_ends(edit rng) == 0 and maze.dead_ends() == [0, 1]
}

test "one loop removes two dead ends where it can" {
  var rng = random.new(each(0..10))
  layout = Layout.new(4, [(0, 1), (0, 2), (0, 3), (1, 2), (1, 3), (2, 3)])
  var maze = carve(layout, :merging, edit rng, Fixed { passages: [(0, 1), (1, 2), (2, 3)] })
  expect maze.remove_dead_ends(edit rng) == 1 and maze.is_open(0, 3)

  // The maze is now a ring, so either way to the opposite cell is right.
  expect maze.solve_between(0, 2).wrong_turns == [0, 0, 0]
  expect maze.solve_between(0, 1).wrong_turns == [1, 0]
}

test "a loop that joins the entrance to the exit moves them apart again" {
  ring = Layout.new(12, List.filled_by(12, cell => (cell, (cell + 1) % 12)))
  var rng = random.new(each(0..10))
  var maze = carve(ring, each(Style.all), edit rng)
  before = copy maze.solution
  expect before.steps() == 11

  expect maze.remove_dead_ends(edit rng) == 1 and maze.is_open(before.entrance, before.exit)
  expect maze.solution.steps() == 6 and (maze.solution.entrance - maze.solution.exit).abs() == 6
}

test "with all of its loops, a grid's entrance and exit are still far apart" {
  var rng = random.new(each(0..10))
  var maze = carve(Grid.square(8, 8).layout, each(Style.all), edit rng)
  before = copy maze.solution
  _ = maze.remove_dead_ends(edit rng)
  for cell in 0..64 {
    expect maze.solve_between(cell, maze.solution.exit).steps() <= maze.solution.steps()
    expect maze.solve_between(cell, before.exit).steps() <= maze.solution.steps()
  }
}

// A loop starts at any dead end that has a wall which may be opened. It goes through any such wall,
// but to another dead end if it can. No wall may be opened that would spoil a `kept` solution.
fn add_loop_odds(
  request: Request,
  passages: [Pair],
  kept: Solution?,
  max_loops: Int,
  chance: F64,
  edit odds: Odds,
) {
  ends = dead_ends(passages, request.cell_count)
  var shut = request.free_borders().filter(((a, b)) => not joins(passages, a, b))
  if kept is some(solution) {
    shut.retain(wall => not would_spoil(passages, wall, solution))
  }

  starts = ends.filter(cell => shut.any(((a, b)) => a == cell or b == cell))
  if max_loops == 0 or starts.is_empty() {
    odds.get_or_insert(passages.sorted(), 0.0) += chance
    return
  }

  for start in starts {
    walls = shut.filter(((a, b)) => a == start or b == start)
    shared_walls = walls.filter(((a, b)) => ends.has(a) and ends.has(b))
    choices = if shared_walls.is_empty() { walls } else { shared_walls }
    for wall in choices {
      share = chance / F64(starts.size * choices.size)
      add_loop_odds(request, passages + [wall], kept, max_loops - 1, share, edit odds)
    }
  }
}

// Hexagons, where # is a fixed wall. Dead end 1 has walls to two other dead ends. Once it has
// joined 0, dead end 2 is left with two walls to cells that aren't dead ends.
//
// 0   1   2 # 3
//  \   \   \   \
//   4 - 5 - 6 - 7
//  /   /       /
// 8   9 - 10  11
test "no dead end or wall is favored, however few loops are allowed" {
  touching = Grid.hexagonal(4, 3).layout.borders
  passages: List<Pair> = [
    (0, 4),
    (1, 5),
    (2, 6),
    (3, 7),
    (4, 5),
    (5, 6),
    (6, 7),
    (4, 8),
    (5, 9),
    (9, 10),
    (7, 11),
  ]
  request = Request { cell_count: 12, touching, fixed: Fixed { walls: [(2, 3)], passages } }
  (max_loops, keep_solution) = (each(1, 2, 12), each(false, true))

  var rng = random.new(1), tally = Tally(), odds = Odds()
  for _ in 0..10_000 {
    var maze = carve(request.layout(), :merging, edit rng, request.fixed)
    _ = maze.remove_dead_ends(edit rng, max_loops, keep_solution: keep_solution)
    tally.increment(maze.passages())
  }

  solution = carve(request.layout(), :merging, edit rng, request.fixed).solution
  kept = if keep_solution { solution } else { none }
  add_loop_odds(request, passages, kept, max_loops, 1.0, edit odds)
  expect fits(tally, odds)
}

test "a few loops are spread over the whole of a large maze" {
  grid = Grid.square(60, 60)
  var rng = random.new(1)
  var maze = carve(grid.layout, each(Style.all), edit rng)
  walls = maze.walls()
  expect maze.remove_dead_ends(edit rng, max_loops: 100) == 100

  var quarters = [0; 4]
  for (a, b) in walls {
    (column, row) = grid.place(a)
    if maze.is_open(a, b) { quarters[row / 30 * 2 + column / 30] += 1 }
  }

  expect quarters.all(loops => loops >= 10)
}
