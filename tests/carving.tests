import mazes { Circle, Fixed, Grid, Layout, Pair, Style, carve }
import random
import ./checks { check_refusal }
import ./model { Request, Sketch, draw_doors, joins, tiny_requests }

// Returns whether there was a maze, once it has checked the maze or the refusal.
fn carve_and_check(request: Request, style: Style, seed: Int) -> Bool {
  var rng = random.new(seed), untouched = random.new(seed)
  layout = request.layout()
  maze = carve(layout, style, edit rng, request.fixed, request.doors) catch refusal {
    check_refusal(request, refusal)
    expect request.fixed.check(layout, request.doors) fails reason and reason == refusal
    expect rng.next() == untouched.next()
    return false
  }

  expect request.fixed.check(layout, request.doors) succeeds
  passages = maze.passages()
  expect request.is_met_by(passages)
  expect (passages + maze.walls()).sorted() == request.touching.sorted()
  for a in 0..request.cell_count {
    for b in -1..=request.cell_count {
      expect maze.is_open(a, b) == joins(passages, a, b)
      expect maze.neighbors(a).count(cell => cell == b) == if joins(passages, a, b) { 1 } else { 0 }
    }
  }

  true
}

test "a request on four cells is refused only if no maze could meet it" {
  for seed, request in tiny_requests() {
    can_be_met = request.can_be_met()
    for style in Style.all { expect carve_and_check(request, style, seed) == can_be_met }
  }
}

test "a maze meets its request, or the refusal shows that none could" (
  sketch: Sketch,
  style: Style,
) {
  _ = carve_and_check(sketch.request(), style, sketch.seed)
}

// These slips name unknown cells and cells that don't touch, and repeat or contradict what's fixed.
test "a request with slips in it is met, or refused for the first reason that applies" {
  var rng = random.new(1)
  for seed in 0..3_000 {
    var request = Sketch { seed: u32(seed), cell_count: u8(rng.between(1, 10)) }.request()
    for _ in 0..rng.between(1, 3) {
      anywhere = (rng.between(-1, request.cell_count), rng.between(-1, request.cell_count))
      (a, b) = if rng.chance(0.7) { rng.choice(request.touching) else anywhere } else { anywhere }
      edit pairs = if rng.chance(0.5) { request.fixed.walls } else { request.fixed.passages }
      pairs.push(if rng.chance(0.5) { (a, b) } else { (b, a) })
    }

    _ = carve_and_check(request, Style.all[seed % 3], seed)
  }
}

test "a request with an unknown door or an empty list is refused for the first reason that applies" {
  var rng = random.new(1)
  for seed in 0..3_000 {
    var request = Sketch { seed: u32(seed), cell_count: u8(rng.between(1, 10)) }.request()
    request.doors = draw_doors(request.cell_count, edit rng)
    for _ in 0..rng.between(1, 2) {
      edit cells = if rng.chance(0.5) { request.doors.entrances } else { request.doors.exits }
      unknown = if rng.chance(0.5) { -1 } else { request.cell_count }
      cells = if rng.chance(0.7) { [] } else { (cells else []) + [unknown] }
    }

    if rng.chance(0.2) {
      request.fixed.walls.push((0, rng.between(0, request.cell_count + 1)))
    }

    expect not carve_and_check(request, Style.all[seed % 3], seed)
  }
}

test "cells at the ends of Int's range are refused like any other unknown cells" {
  far: List<Pair> = [(Int.max_value(), Int.min_value()), (0, 1 << 32)]
  fixed = each(Fixed { walls: far }, Fixed { passages: far })
  expect not carve_and_check(Request { cell_count: 2, touching: [(0, 1)], fixed }, :merging, 1)
}

test "one cell is a maze" {
  expect carve_and_check(Request { cell_count: 1 }, each(Style.all), 1)
}

test "a maze that's all fixed comes back as it was" {
  layout = Circle.new(5).layout
  var rng = random.new(1)
  first = carve(layout, :merging, edit rng)
  fixed = each(Fixed { walls: first.walls() }, Fixed { passages: first.passages() })
  expect carve(layout, each(Style.all), edit rng, fixed).passages() == first.passages()
}

test "any part of a larger maze can be fixed, and one change to the whole of it is refused" {
  var rng = random.new(each(0..4))
  style = each(Style.all)
  layout = Grid.hexagonal(7, 7).layout
  maze = carve(layout, :backtracking, edit rng)
  (walls, passages) = (maze.walls(), maze.passages())
  request = Request { cell_count: layout.cell_count, touching: layout.borders }

  part = Fixed { walls: rng.sample(walls, 40), passages: rng.sample(passages, 30) }
  expect carve_and_check(Request { ..request, fixed: part }, style, 1)

  one_more_passage = Fixed { passages: passages + rng.sample(walls, 1) }
  expect not carve_and_check(Request { ..request, fixed: one_more_passage }, style, 1)

  one_more_wall = Fixed { walls: walls + rng.sample(passages, 1) }
  expect not carve_and_check(Request { ..request, fixed: one_more_wall }, style, 1)
}

test "the random numbers choose the maze, and the order of the author's lists doesn't" {
  style = each(Style.all)
  layout = Grid.hexagonal(8, 8).layout
  backward = Layout.new(64, layout.borders.reversed().map(((a, b)) => (b, a)))

  var rng = random.new(7), same = random.new(7)
  first = carve(layout, style, edit rng, Fixed { passages: [(0, 1), (1, 2)] })
  again = carve(backward, style, edit same, Fixed { passages: [(2, 1), (1, 0)] })
  expect again.passages() == first.passages()
  expect carve(layout, style, edit rng, first.fixed).passages() != first.passages()
}
