import mazes { Circle, Fixed, Grid, Layout, Refusal, Style, carve }
import random
import ./model { Request, Sketch, joins, tiny_requests }

// Checks that the cells in a refusal really do rule out any maze.
fn check_refusal(request: Request, refusal: Refusal) {
  match refusal {
    :passage_loop(cells) => {
      expect cells.size >= 3 and Set.of(cells).size == cells.size
      for at, cell in cells {
        expect joins(request.fixed.passages, cell, cells[(at + 1) % cells.size])
      }
    }
    :cut_off(cut_off) => {
      expect 0 < cut_off.cells.size < request.cell_count
      for (a, b) in request.touching {
        if cut_off.cells.has(a) != cut_off.cells.has(b) { expect cut_off.walls.has((a, b)) }
      }

      expect cut_off.walls.all(((a, b)) => joins(request.fixed.walls, a, b))
    }
    else => panic("the request was well formed, but {refusal}")
  }
}

// Returns whether there was a maze, once it has checked the maze or the refusal.
fn carve_and_check(request: Request, style: Style, seed: Int) -> Bool {
  var rng = random.new(seed), untouched = random.new(seed)
  layout = request.layout()
  maze = carve(layout, style, edit rng, request.fixed) catch refusal {
    check_refusal(request, refusal)
    expect rng.next() == untouched.next()
    return false
  }

  passages = maze.passages()
  expect request.is_met_by(passages)
  expect (passages + maze.walls()).sorted() == request.touching.sorted()
  for a in 0..request.cell_count {
    for b in -1..=request.cell_count {
      expect maze.is_open(a, b) == joins(passages, a, b)
      expect maze.neighbors(a).count(cell => cell == b) == if joins(passages, a, b) { 1 } else { 0 }
    }
  }

  true
}

test "a request on four cells is refused only if no maze could meet it" {
  for seed, request in tiny_requests() {
    can_be_met = request.can_be_met()
    for style in Style.all { expect carve_and_check(request, style, seed) == can_be_met }
  }
}

test "a maze meets its request, or the refusal shows that none could" (
  sketch: Sketch,
  style: Style,
) {
  _ = carve_and_check(sketch.request(), style, sketch.seed)
}

test "one cell is a maze" {
  expect carve_and_check(Request { cell_count: 1 }, each(Style.all), 1)
}

test "a maze that's all fixed comes back as it was" {
  layout = Circle.new(5).layout
  var rng = random.new(1)
  first = carve(layout, :merging, edit rng)
  fixed = each(Fixed { walls: first.walls() }, Fixed { passages: first.passages() })
  expect carve(layout, each(Style.all), edit rng, fixed).passages() == first.passages()
}

test "the random numbers choose the maze, and the order of the author's lists doesn't" {
  style = each(Style.all)
  layout = Grid.hexagonal(8, 8).layout
  backward = Layout.new(64, layout.borders.reversed().map(((a, b)) => (b, a)))

  var rng = random.new(7), same = random.new(7)
  first = carve(layout, style, edit rng, Fixed { passages: [(0, 1), (1, 2)] })
  again = carve(backward, style, edit same, Fixed { passages: [(2, 1), (1, 0)] })
  expect again.passages() == first.passages()
  expect carve(layout, style, edit rng, first.fixed).passages() != first.passages()
}
