import mazes { Circle, CutOff, Doors, Fixed, Grid, Maze, Pair, Solution, Style, carve, restore }
import random { Rng }
import ./checks { Round, check_cut_off, check_solution, remove_and_check }
import ./model { Request, Sketch, find_slip, joins, reachable, tidy, tiny_requests }
import ./samples { Trial, along, on_rim, spiral_passages }

fn check_brought_back(maze: Maze, passages: [Pair]) {
  (entrance, exit) = (maze.solution.entrance, maze.solution.exit)
  back = restore(maze.layout, passages, entrance, exit, maze.fixed.walls)
  expect back.passages() == maze.passages() and back.walls() == maze.walls()
  expect back.dead_ends() == maze.dead_ends() and back.loop_count == maze.loop_count
  expect back.solution == maze.solution
}

test "a maze with a room and loops comes back from its passages and its ends" {
  grid = Grid.square(20, 20)
  (style, doors) = (each(Style.all), each(Doors {}, on_rim(grid)))
  room = List.filled_by(36, at => grid.cell(7 + at % 6, 7 + at / 6))
  for seed in 0..100 {
    var rng = random.new(seed)
    var maze = carve(grid.layout, style, edit rng, doors: doors)
    _ = maze.open_room(room)
    _ = maze.remove_dead_ends(edit rng, max_loops: 10)
    _ = maze.remove_dead_ends(edit rng, max_loops: 10, keep_solution: true)
    check_brought_back(maze, maze.passages().reversed())
  }
}

// Lists some of the pairs twice, turns some round, and shuffles them.
fn jumble(pairs: [Pair], edit rng: Rng) -> List<Pair> {
  var jumbled = List<Pair>()
  for (a, b) in pairs {
    for _ in 0..rng.between(1, 2) {
      jumbled.push(if rng.chance(0.5) { (a, b) } else { (b, a) })
    }
  }

  rng.shuffle(edit jumbled)
  jumbled
}

test "any maze comes back, whatever has been done to it" (
  sketch: Sketch,
  style: Style,
  rounds: [Round; 3],
) {
  var trial = Trial.of(sketch, style, draws_doors: true) else return
  edit maze = trial.maze
  edit rng = trial.rng
  for round in rounds {
    check_brought_back(maze, jumble(maze.passages(), edit rng))
    _ = maze.open_room(List.filled_by(rng.below(6), _ => rng.below(sketch.cell_count)))
    check_brought_back(maze, jumble(maze.passages(), edit rng))
    _ = maze.remove_dead_ends(edit rng, round.max_loops, round.leave, round.keep_solution)
  }

  check_brought_back(maze, jumble(maze.passages(), edit rng))
}

// 0 - 1 - 2
// #       |
// 3 - 4 - 5
// |   |   |
// 6 - 7 - 8
test "a maze that's brought back keeps its doors and fixed walls when a room is opened" {
  layout = Grid.square(3, 3).layout
  passages = spiral_passages() + [(4, 5), (4, 7)]
  var maze = restore(layout, passages, 0, 3, walls: [(0, 3)])
  expect maze.walls() == [(0, 3), (1, 4)] and maze.passages().size == 10 and maze.loop_count == 2
  expect maze.doors == Doors { entrances: [0], exits: [3] }
  expect maze.solution
    == Solution { entrance: 0, exit: 3, route: [0, 1, 2, 5, 4, 3], wrong_turns: [0, 0, 0, 1, 1, 0] }

  expect maze.open_room([0, 1, 3, 4]) == [(1, 4)]
  expect maze.loop_count == 3 and maze.solution.route == [0, 1, 4, 3]

  var rng = random.new(each(0..3))
  expect carve(layout, each(Style.all), edit rng, Fixed { passages }) fails :passage_loop(_)
}

test "the ends of a maze that's brought back stay, even if a room leaves another cell farther" {
  var maze = restore(Grid.square(3, 3).layout, spiral_passages(), 0, 4)
  expect maze.open_room([4, 7]) == [(4, 7)]
  expect maze.solution.entrance == 0 and maze.solution.exit == 4
  expect maze.solve_between(0, 3).steps() > maze.solution.steps()
  expect maze.solution.route == [0, 1, 2, 5, 8, 7, 4]
  expect maze.solution.wrong_turns == [0, 0, 0, 0, 0, 1, 0]
}

test "nothing can be opened in a maze that's brought back with all of its walls fixed" {
  walls: List<Pair> = [(0, 3), (1, 4), (4, 5), (4, 7)]
  var maze = restore(Grid.square(3, 3).layout, spiral_passages(), 0, 4, walls)
  var rng = random.new(each(0..10))
  expect maze.remove_dead_ends(edit rng) == 0
  expect maze.open_room([0, 1, 2, 3, 4, 5, 6, 7, 8]).is_empty()
  expect maze.solution.steps() == 8
}

test "a circle comes back with a loop around its center, and a room may cut across it" {
  var maze = restore(Circle.new(2).layout, along([0, 1, 2, 3, 4, 5, 6, 1]), 1, 4)
  expect maze.loop_count == 1
  expect maze.solution.route == [1, 2, 3, 4] and maze.solution.wrong_turns == [1, 0, 0, 0]

  expect maze.open_room([0, 4]) == [(0, 4)] and maze.loop_count == 2
  expect maze.solution.route == [1, 0, 4] and maze.solution.wrong_turns == [2, 0, 0]
}

test "a maze with no walls comes back" {
  layout = Grid.hexagonal(2, 2).layout
  maze = restore(layout, layout.borders, 3, 0)
  expect maze.passages().size == 5 and maze.loop_count == 2
  expect maze.walls().is_empty() and maze.dead_ends().is_empty()
  expect maze.solution.route == [3, 1, 0] and maze.solution.wrong_turns == [0, 1, 0]
}

test "one cell comes back from no passages, but no passage joins a cell to itself" {
  maze = restore(Grid.square(1, 1).layout, [], 0, 0)
  expect maze.solution.steps() == 0 and maze.loop_count == 0
  expect restore(Grid.square(2, 1).layout, [(0, 1), (1, 1)], 0, 1) fails :not_touching([(1, 1)])
}

test "saved passages that leave cells cut off are refused with all the walls between the parts" {
  layout = Grid.square(2, 2).layout
  expect restore(layout, [(2, 3), (0, 1)], 2, 3, walls: [(0, 2)]) fails :cut_off(CutOff {
    cells: [2, 3],
    walls: [(0, 2), (1, 3)],
  })

  expect restore(layout, [], 2, 3) fails :cut_off(CutOff {
    cells: [1, 2, 3],
    walls: [(0, 1), (0, 2), (1, 3), (2, 3)],
  })
}

test "saved passages are refused with the cells responsible" {
  layout = Grid.square(3, 2).layout
  too_few: List<Pair> = [(0, 1), (1, 4), (3, 4), (0, 3), (2, 5)]
  expect restore(layout, too_few, 0, 4) fails :cut_off(CutOff {
    cells: [2, 5],
    walls: [(1, 2), (4, 5)],
  })

  passages = too_few + [(1, 2)]
  maze = restore(layout, passages, 0, 4)
  expect maze.loop_count == 1 and maze.solution.route == [0, 1, 4]
  expect restore(layout, passages, 0, 6) fails :unknown_cells([6])
  expect restore(layout, passages + [(0, 4)], 0, 4) fails :not_touching([(0, 4)])
  expect restore(layout, passages, 0, 4, walls: [(2, 1)]) fails :wall_and_passage([(1, 2)])
}

// The request's fixed passages are the saved ones. If they come back, this adds some loops too.
fn restore_and_check(saved: Request, entrance: Int, exit: Int, edit rng: Rng) {
  request = Request { ..saved, doors: Doors { entrances: [entrance], exits: [exit] } }
  (layout, passages) = (request.layout(), tidy(request.fixed.passages))
  var maze = restore(
    layout, request.fixed.passages, entrance, exit, request.fixed.walls,
  ) catch refusal {
    if find_slip(request) is some((slip, cells)) {
      expect refusal == slip and refusal.cells() == cells
    } else {
      walls = request.touching.filter(((a, b)) => not joins(passages, a, b))
      check_cut_off(Request { ..request, fixed: Fixed { walls } }, refusal)
    }

    return
  }

  expect find_slip(request) is none and reachable(passages, 0).size == request.cell_count
  expect maze.passages() == passages and maze.loop_count == passages.size - (request.cell_count - 1)
  expect maze.solution.entrance == entrance and maze.solution.exit == exit
  check_solution(passages, request.cell_count, maze.solution)

  round = Round { max_loops: 2, leave: 0, keep_solution: rng.chance(0.5) }
  remove_and_check(request, edit maze, round, edit rng)
}

test "any passages on four cells come back, unless they leave cells cut off" {
  var rng = random.new(1)
  for request in tiny_requests() {
    restore_and_check(request, rng.below(4), rng.below(4), edit rng)
  }
}

test "saved passages with slips in them come back, or are refused for the first reason that applies" {
  var rng = random.new(1)
  for seed in 0..3_000 {
    var request = Sketch { seed: u32(seed), cell_count: u8(rng.between(1, 10)) }.request()
    request.fixed.passages = jumble(request.free_borders().filter(_ => rng.chance(0.8)), edit rng)

    var cells = List.filled_by(request.cell_count, cell => cell)
    if rng.chance(0.2) {
      cells += [-1, request.cell_count, Int.min_value(), Int.max_value()]
    }

    picked = List.filled_by(4, _ => cells[rng.below(cells.size)])
    if rng.chance(0.5) {
      edit pairs = if rng.chance(0.5) { request.fixed.walls } else { request.fixed.passages }
      pairs.push((picked[0], picked[1]))
    }

    restore_and_check(request, picked[2], picked[3], edit rng)
  }
}
