import mazes { Doors, Fixed, Grid, Maze, Pair, Style, carve }
import random { Rng }
import ./loops { Round }
import ./model { Request, Sketch, draw_doors }
import ./samples { on_rim }

fn check_brought_back(maze: Maze, passages: [Pair]) {
  var rng = random.new(1)
  doors = Doors { entrances: [maze.solution.entrance], exits: [maze.solution.exit] }
  back = carve(maze.layout, :merging, edit rng, Fixed { walls: maze.fixed.walls, passages }, doors)
  expect back.passages() == maze.passages() and back.walls() == maze.walls()
  expect back.dead_ends() == maze.dead_ends() and back.loop_count == maze.loop_count
  expect back.solution == maze.solution
}

test "a maze with a room and loops comes back from its passages and its ends" {
  grid = Grid.square(20, 20)
  (style, doors) = (each(Style.all), each(Doors {}, on_rim(grid)))
  room = List.filled_by(36, at => grid.cell(7 + at % 6, 7 + at / 6))
  for seed in 0..100 {
    var rng = random.new(seed)
    var maze = carve(grid.layout, style, edit rng, doors: doors)
    _ = maze.open_room(room)
    _ = maze.remove_dead_ends(edit rng, max_loops: 10)
    _ = maze.remove_dead_ends(edit rng, max_loops: 10, keep_solution: true)
    check_brought_back(maze, maze.passages().reversed())
  }
}

// Lists some of the pairs twice, turns some round, and shuffles them.
fn jumble(pairs: [Pair], edit rng: Rng) -> List<Pair> {
  var jumbled = List<Pair>()
  for (a, b) in pairs {
    for _ in 0..rng.between(1, 2) {
      jumbled.push(if rng.chance(0.5) { (a, b) } else { (b, a) })
    }
  }

  rng.shuffle(edit jumbled)
  jumbled
}

test "any maze comes back, whatever has been done to it" (
  sketch: Sketch,
  style: Style,
  rounds: [Round; 3],
) {
  var rng = random.new(sketch.seed)
  request = Request { ..sketch.request(), doors: draw_doors(sketch.cell_count, edit rng) }
  layout = request.layout()
  var maze = carve(layout, style, edit rng, request.fixed, request.doors) catch _ { return }
  for round in rounds {
    check_brought_back(maze, jumble(maze.passages(), edit rng))
    _ = maze.open_room(List.filled_by(rng.below(6), _ => rng.below(request.cell_count)))
    check_brought_back(maze, jumble(maze.passages(), edit rng))
    _ = maze.remove_dead_ends(edit rng, round.max_loops, round.leave, round.keep_solution)
  }

  check_brought_back(maze, jumble(maze.passages(), edit rng))
}
