import mazes { Circle, Doors, Fixed, Grid, Solution, Style, carve }
import random
import ./checks { Round, open_and_check, remove_and_check }
import ./model { Request, Sketch }
import ./samples { Trial, comb, ends_and_steps, on_rim, spiral }

test "a room opens the walls between its cells, and the solution goes through it" {
  var rng = random.new(each(0..3))
  var maze = spiral(on_rim(Grid.square(3, 3)), each(Style.all), edit rng)
  expect maze.open_room([8, 4, 5, 8, 7]) == [(4, 5), (4, 7)]
  expect maze.loop_count == 2 and maze.dead_ends() == [0]
  expect maze.solution
    == Solution { entrance: 0, exit: 3, route: [0, 1, 2, 5, 4, 3], wrong_turns: [0, 0, 0, 1, 1, 0] }
}

test "a room is only opened once, and loops and other rooms may follow it" {
  var rng = random.new(each(0..3))
  var maze = spiral(on_rim(Grid.square(3, 3)), each(Style.all), edit rng)
  _ = maze.open_room([8, 4, 5, 8, 7])
  expect maze.open_room([8, 4, 5, 8, 7]).is_empty()
  expect maze.remove_dead_ends(edit rng, keep_solution: true) == 0
  expect maze.open_room([3, 0]) == [(0, 3)]
  expect maze.loop_count == 3 and maze.solution.route == [0, 3]
}

test "a room may be a shortcut between the doors, but doesn't move them" {
  var rng = random.new(each(0..3))
  var maze = comb(Doors { entrances: [6], exits: [8] }, each(Style.all), edit rng)
  expect maze.open_room([6, 7, 8]) == [(6, 7), (7, 8)]
  expect maze.solution
    == Solution { entrance: 6, exit: 8, route: [6, 7, 8], wrong_turns: [1, 1, 0] }
}

test "with no doors, the ends are suggested afresh only if a wall is opened" {
  var rng = random.new(each(0..3))
  var maze = spiral(Doors {}, each(Style.all), edit rng)
  before = copy maze
  rooms: List<List<Int>> = [[0, 2, 4], [0, 1, 2], [4], []]
  for room in rooms {
    expect maze.open_room(room).is_empty()
    expect maze.solution == before.solution and maze.solution.steps() == 8
    expect maze.passages() == before.passages() and maze.loop_count == 0
  }

  expect maze.open_room([0, 1, 2, 3, 4, 5, 6, 7, 8]) == [(0, 3), (1, 4), (4, 5), (4, 7)]
  expect ends_and_steps(maze) is (0, 8, 4) | (8, 0, 4) | (2, 6, 4) | (6, 2, 4)
}

test "with no doors, a room leaves the ends where they are if no cell is then farther from either" {
  var rng = random.new(each(0..3))
  var maze = comb(Doors {}, each(Style.all), edit rng)
  expect ends_and_steps(maze) == (6, 8, 6)

  _ = maze.open_room([4, 5])
  expect maze.solution.route == [6, 3, 0, 1, 2, 5, 8]

  _ = maze.open_room([3, 4])
  expect maze.solution.route == [6, 3, 4, 5, 8] and maze.solution.difficulty() == 4
}

test "touching up a corner doesn't swap the entrance and the exit" {
  var rng = random.new(0)
  var maze = carve(Grid.square(20, 20).layout, :merging, edit rng)
  expect ends_and_steps(maze) == (252, 359, 108)
  expect not maze.open_room([0, 1, 20, 21]).is_empty()
  expect ends_and_steps(maze) == (252, 359, 108)
}

test "with no doors, a room moves the ends if another cell is then farther from one of them" {
  var rng = random.new(each(0..3))
  var maze = spiral(Doors {}, each(Style.all), edit rng)
  expect ends_and_steps(maze) is (0, 4, 8) | (4, 0, 8)
  _ = maze.open_room([4, 7])
  expect ends_and_steps(maze) is (0, 3, 7) | (3, 0, 7)
}

test "a room with unknown cells is refused, and none of it is opened" {
  var rng = random.new(each(0..3))
  var maze = spiral(Doors {}, each(Style.all), edit rng)
  before = copy maze
  expect maze.open_room([9, 4, 5, -1, 9]) fails :unknown_cells([-1, 9])
  expect maze.open_room([9]) fails :unknown_cells([9])
  expect not maze.is_open(4, 5) and maze.loop_count == 0
  expect maze.passages() == before.passages() and maze.solution == before.solution
}

test "a room in the middle of a circle leaves the other borders as they were" {
  var rng = random.new(each(0..10))
  layout = Circle.new(3).layout
  var maze = carve(layout, each(Style.all), edit rng)
  before = copy maze
  _ = maze.open_room([0, 1, 2, 3, 4, 5, 6])
  expect maze.passages().count(((_, b)) => b <= 6) == 12
  for (a, b) in layout.borders {
    expect maze.is_open(a, b) == (b <= 6 or before.is_open(a, b))
  }
}

test "a fixed wall stays shut inside a room, and the rest of the room is opened" {
  var rng = random.new(each(0..10))
  fixed = Fixed { walls: [(5, 4)] }
  var maze = carve(Grid.square(3, 3).layout, each(Style.all), edit rng, fixed)
  expect maze.open_room([4, 5]).is_empty() and maze.loop_count == 0

  others = maze.walls().filter(wall => wall != (4, 5))
  expect maze.open_room([0, 1, 2, 3, 4, 5, 6, 7, 8]) == others
  expect maze.walls() == [(4, 5)] and maze.loop_count == 3
}

test "rooms open what a search of all pairs finds, before and after other loops" (
  sketch: Sketch,
  style: Style,
  rounds: [Round; 3],
) {
  var trial = Trial.of(sketch, style, draws_doors: true) else return
  cell_count = trial.request.cell_count
  for round in rounds {
    room = List.filled_by(trial.rng.below(2 * cell_count), _ => trial.rng.below(cell_count))
    open_and_check(trial.request, edit trial.maze, room)
    remove_and_check(trial.request, edit trial.maze, round, edit trial.rng)
  }
}

// A sketch seldom has room for a cell that's farther from just one of the ends.
test "with no doors, each wall that's opened in a grid moves the ends only if it has to" {
  layout = each(Grid.square(4, 4).layout, Grid.hexagonal(4, 4).layout)
  request = Request { cell_count: layout.cell_count, touching: layout.borders }
  var rng = random.new(1)
  for seed in 0..100 {
    var maze = carve(layout, Style.all[seed % 3], edit rng)
    for (a, b) in rng.sample(maze.walls(), 4) { open_and_check(request, edit maze, [a, b]) }
  }
}

test "a wall that's opened by hand gives the same solution as one that's opened at a dead end" {
  grid = each(Grid.square(7, 6), Grid.hexagonal(6, 6))
  doors = each(Doors {}, on_rim(grid))
  var rng = random.new(each(0..5))
  var maze = carve(grid.layout, each(Style.all), edit rng, doors: doors)
  var by_hand = copy maze
  while maze.remove_dead_ends(edit rng, max_loops: 1) == 1 {
    [(a, b)] = by_hand.walls().filter(((x, y)) => maze.is_open(x, y)) else panic("not one wall")
    expect by_hand.open_room([b, a]) == [(a, b)]
    expect by_hand.solution == maze.solution and by_hand.loop_count == maze.loop_count
  }

  expect by_hand.loop_count > 0
}

test "the order of a room's cells doesn't change the maze" {
  grid = Grid.square(6, 6)
  doors = each(Doors {}, on_rim(grid))
  var rng = random.new(each(0..10))
  var maze = carve(grid.layout, each(Style.all), edit rng, doors: doors)
  var same = copy maze
  room = List.filled_by(24, at => at + 6)
  var mixed = room + room
  rng.shuffle(edit mixed)
  expect maze.open_room(room) == same.open_room(mixed) and maze.solution == same.solution
}
