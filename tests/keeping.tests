import mazes { Doors, Fixed, Grid, Layout, Pair, Solution, Style, carve, restore }
import random
import ./checks { Round, remove_and_check }
import ./model { Request, draw_doors }
import ./samples { along, comb_passages, ends_and_steps, on_rim, spiral }

test "a dead end stays if each of its walls would give a way that's as short as the solution" {
  var rng = random.new(each(0..10))
  var maze = spiral(on_rim(Grid.square(3, 3)), each(Style.all), edit rng)
  expect maze.remove_dead_ends(edit rng, keep_solution: true) == 0
  expect maze.dead_ends() == [0, 4] and ends_and_steps(maze) == (0, 3, 7)
}

// 0 - 1 - 2 - 3 - 4
// |       |       |
// 5 ..... 6 ..... 7
test "of two loops that would spoil the solution together, either one is added" {
  style = each(Style.all)
  passages = along([0, 1, 2, 3, 4]) + [(0, 5), (2, 6), (4, 7)]
  layout = Layout.new(8, passages + along([5, 6, 7]))
  doors = Doors { entrances: [0], exits: [4] }
  var walls_left = Set<List<Pair>>()
  for seed in 0..30 {
    var rng = random.new(seed)
    var maze = carve(layout, style, edit rng, Fixed { passages }, doors)
    expect maze.remove_dead_ends(edit rng, keep_solution: true) == 1
    expect maze.solution.route == [0, 1, 2, 3, 4] and maze.solution.wrong_turns == [1, 0, 1, 0, 0]
    expect maze.remove_dead_ends(edit rng, keep_solution: true) == 0
    walls_left.add(maze.walls())
  }

  expect walls_left.keys().sorted() == [[(5, 6)], [(6, 7)]]
}

test "no loop can spoil a solution of no steps" {
  var rng = random.new(each(0..10))
  var maze = spiral(Doors { entrances: [0], exits: [0] }, each(Style.all), edit rng)
  expect maze.remove_dead_ends(edit rng, keep_solution: true) == 2
  expect maze.solution == Solution { entrance: 0, exit: 0, route: [0], wrong_turns: [0] }
}

// In a grid the ways are longer than in a sketch, so it more often takes several loops to make a
// shortcut. The middle round may leave the solution with a twin, which the last has to put up with.
test "loops that keep the solution count all the loops so far" {
  layout = each(Grid.square(5, 5).layout, Grid.hexagonal(5, 4).layout)
  var rng = random.new(1)
  for seed in 0..100 {
    doors = if seed % 2 == 0 { Doors {} } else { draw_doors(layout.cell_count, edit rng) }
    request = Request { cell_count: layout.cell_count, touching: layout.borders, doors }
    var maze = carve(layout, Style.all[seed % 3], edit rng, doors: doors)
    for (max_loops, keep_solution) in [(2, true), (rng.below(2), false), (4, true)] {
      remove_and_check(request, edit maze, Round { max_loops, leave: 0, keep_solution }, edit rng)
    }
  }
}

test "a loop that gives a way as short as the solution is only added if the solution isn't kept" {
  var maze = restore(Grid.square(3, 3).layout, comb_passages(), 6, 8, walls: [(6, 7)])
  var rng = random.new(each(0..20))
  expect maze.remove_dead_ends(edit rng, keep_solution: true) == 0
  expect maze.solution.difficulty() == 1

  expect maze.remove_dead_ends(edit rng) == 1 and maze.is_open(7, 8) and maze.dead_ends() == [6]
  expect maze.solution.route == [6, 3, 0, 1, 2, 5, 8] and maze.solution.difficulty() == 0
}
