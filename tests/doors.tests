import mazes { Doors, Fixed, Grid, Pair, Solution, Style, carve }
import random { Rng }
import ./checks { check_solution }
import ./model { Request, draw_doors }
import ./samples { comb, ends_and_steps, on_rim, spiral }

test "the entrance and exit are the allowed pair that's farthest apart" {
  var rng = random.new(each(0..3))
  grid = Grid.square(3, 3)
  (doors, expected) = each(
    (on_rim(grid), (0, 3, 7)),
    (Doors { entrances: grid.bottom(), exits: grid.top() }, (6, 0, 6)),
    (Doors { entrances: [5] }, (5, 4, 5)),
    (Doors { entrances: [5], exits: [5] }, (5, 5, 0)),
  )

  expect ends_and_steps(spiral(doors, each(Style.all), edit rng)) == expected
}

test "of equal pairs, the lowest entrance is taken, and then the lowest exit" {
  var rng = random.new(each(0..3))
  style = each(Style.all)
  expect ends_and_steps(comb(Doors { entrances: [8, 6, 8], exits: [7, 1] }, style, edit rng))
    == (6, 7, 5)
  expect comb(Doors { entrances: [7], exits: [2, 0] }, style, edit rng).solution
    == Solution { entrance: 7, exit: 0, route: [7, 4, 1, 0], wrong_turns: [0, 0, 1, 0] }
}

// Each cell joins an earlier one. The cells are then numbered at random, so ties go either way.
fn draw_tree(cell_count: Int, edit rng: Rng) -> List<Pair> {
  var cells = List.filled_by(cell_count, cell => cell)
  rng.shuffle(edit cells)
  List.filled_by(cell_count - 1, at => (cells[rng.below(at + 1)], cells[at + 1]))
}

test "the doors are those that a search of all pairs finds" {
  var rng = random.new(1)
  for _ in 0..2_000 {
    cell_count = rng.between(1, 14)
    touching = draw_tree(cell_count, edit rng)
    request = Request { cell_count, touching, doors: draw_doors(cell_count, edit rng) }
    if not request.has_doors() { continue }

    solution = carve(request.layout(), :merging, edit rng, doors: request.doors).solution
    expect (solution.entrance, solution.exit) == request.best_doors(touching)
    check_solution(touching, cell_count, solution)
  }
}

test "doors change neither the passages nor the random numbers that are used" {
  (seed, style) = (each(0..5), each(Style.all))
  grid = Grid.hexagonal(9, 7)
  fixed = Fixed { walls: [(0, 1)], passages: [(10, 11)] }
  doors = each(on_rim(grid), Doors { entrances: grid.left() }, Doors { exits: [30] })

  var rng = random.new(seed), same = random.new(seed)
  maze = carve(grid.layout, style, edit rng, fixed, doors)
  expect maze.passages() == carve(grid.layout, style, edit same, fixed).passages()
  expect rng.next() == same.next()
}

test "a loop may be a shortcut between the doors, but doesn't move them" {
  var rng = random.new(each(0..10))
  var maze = spiral(on_rim(Grid.square(3, 3)), each(Style.all), edit rng)
  expect maze.remove_dead_ends(edit rng) == 2
  expect maze.solution == Solution { entrance: 0, exit: 3, route: [0, 3], wrong_turns: [1, 0] }
}
