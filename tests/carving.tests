import mazes { Circle, CutOff, Fixed, Grid, Layout, Pair, Refusal, Style, carve }
import random
import ./model { Request, Sketch, draw_doors, joins, reachable, routes, tiny_requests }

// Returns each pair once with its lower cell first, in ascending order.
pub fn tidy(pairs: [Pair]) -> List<Pair> {
  Set.of(pairs.map(((a, b)) => (min(a, b), max(a, b)))).keys().sorted()
}

fn cells_in(pairs: [Pair]) -> List<Int> {
  Set.of(pairs.flat_map(((a, b)) => [a, b])).keys().sorted()
}

// Returns the first reason to refuse a request's cells and pairs, and the cells behind it.
pub fn find_slip(request: Request) -> (Refusal, List<Int>)? {
  (walls, passages) = (tidy(request.fixed.walls), tidy(request.fixed.passages))
  doors = (request.doors.entrances else []) + (request.doors.exits else [])
  named = cells_in(walls + passages + doors.map(cell => (cell, cell)))
  unknown = named.filter(cell => not 0 <= cell < request.cell_count)
  apart = tidy(walls + passages).filter(((a, b)) => not joins(request.touching, a, b))
  both = walls.filter(wall => passages.has(wall))
  if not unknown.is_empty() { return (:unknown_cells(unknown), unknown) }
  if not apart.is_empty() { return (:not_touching(apart), cells_in(apart)) }
  if not both.is_empty() { return (:wall_and_passage(both), cells_in(both)) }
  none
}

// Checks that a refusal gives the first reason that applies, and names just the cells behind it.
fn check_refusal(request: Request, refusal: Refusal) {
  passages = tidy(request.fixed.passages)
  if find_slip(request) is some((slip, cells)) {
    expect refusal == slip and refusal.cells() == cells
  } else if passages.any(((a, b)) => routes(passages, a, b).size > 1) {
    check_loop(request, refusal)
  } else if reachable(request.free_borders(), 0).size < request.cell_count {
    check_cut_off(request, refusal)
  } else if request.doors.entrances is some([]) {
    expect refusal == :no_entrance and refusal.cells() == []
  } else {
    expect request.doors.exits is some([]) and refusal == :no_exit and refusal.cells() == []
  }
}

fn check_loop(request: Request, refusal: Refusal) {
  :passage_loop(cells) = refusal else panic("the passages form a loop, but {refusal}")
  expect cells.size >= 3 and Set.of(cells).size == cells.size and refusal.cells() == cells.sorted()
  for at, cell in cells {
    expect joins(request.fixed.passages, cell, cells[(at + 1) % cells.size])
  }
}

pub fn check_cut_off(request: Request, refusal: Refusal) {
  parts = List.filled_by(request.cell_count, cell => reachable(request.free_borders(), cell))
  largest = parts.sorted_by(part => (-part.size, part[0]))[0]
  cells = List.filled_by(request.cell_count, cell => cell).filter(cell => not largest.has(cell))
  walls = tidy(request.fixed.walls).filter(((a, b)) => parts[a] != parts[b])
  expect not cells.is_empty()
  expect refusal == :cut_off(CutOff { cells, walls }) and refusal.cells() == cells
}

// Returns whether there was a maze, once it has checked the maze or the refusal.
fn carve_and_check(request: Request, style: Style, seed: Int) -> Bool {
  var rng = random.new(seed), untouched = random.new(seed)
  layout = request.layout()
  maze = carve(layout, style, edit rng, request.fixed, request.doors) catch refusal {
    check_refusal(request, refusal)
    expect request.fixed.check(layout, request.doors) fails reason and reason == refusal
    expect rng.next() == untouched.next()
    return false
  }

  expect request.fixed.check(layout, request.doors) succeeds
  passages = maze.passages()
  expect request.is_met_by(passages)
  expect (passages + maze.walls()).sorted() == request.touching.sorted()
  for a in 0..request.cell_count {
    for b in -1..=request.cell_count {
      expect maze.is_open(a, b) == joins(passages, a, b)
      expect maze.neighbors(a).count(cell => cell == b) == if joins(passages, a, b) { 1 } else { 0 }
    }
  }

  true
}

test "a request on four cells is refused only if no maze could meet it" {
  for seed, request in tiny_requests() {
    can_be_met = request.can_be_met()
    for style in Style.all { expect carve_and_check(request, style, seed) == can_be_met }
  }
}

test "a maze meets its request, or the refusal shows that none could" (
  sketch: Sketch,
  style: Style,
) {
  _ = carve_and_check(sketch.request(), style, sketch.seed)
}

// These slips name unknown cells and cells that don't touch, and repeat or contradict what's fixed.
test "a request with slips in it is met, or refused for the first reason that applies" {
  var rng = random.new(1)
  for seed in 0..3_000 {
    var request = Sketch { seed: u32(seed), cell_count: u8(rng.between(1, 10)) }.request()
    for _ in 0..rng.between(1, 3) {
      anywhere = (rng.between(-1, request.cell_count), rng.between(-1, request.cell_count))
      (a, b) = if rng.chance(0.7) { rng.choice(request.touching) else anywhere } else { anywhere }
      edit pairs = if rng.chance(0.5) { request.fixed.walls } else { request.fixed.passages }
      pairs.push(if rng.chance(0.5) { (a, b) } else { (b, a) })
    }

    _ = carve_and_check(request, Style.all[seed % 3], seed)
  }
}

test "a request with an unknown door or an empty list is refused for the first reason that applies" {
  var rng = random.new(1)
  for seed in 0..3_000 {
    var request = Sketch { seed: u32(seed), cell_count: u8(rng.between(1, 10)) }.request()
    request.doors = draw_doors(request.cell_count, edit rng)
    for _ in 0..rng.between(1, 2) {
      edit cells = if rng.chance(0.5) { request.doors.entrances } else { request.doors.exits }
      unknown = if rng.chance(0.5) { -1 } else { request.cell_count }
      cells = if rng.chance(0.7) { [] } else { (cells else []) + [unknown] }
    }

    if rng.chance(0.2) {
      request.fixed.walls.push((0, rng.between(0, request.cell_count + 1)))
    }

    expect not carve_and_check(request, Style.all[seed % 3], seed)
  }
}

test "cells at the ends of Int's range are refused like any other unknown cells" {
  far: List<Pair> = [(Int.max_value(), Int.min_value()), (0, 1 << 32)]
  fixed = each(Fixed { walls: far }, Fixed { passages: far })
  expect not carve_and_check(Request { cell_count: 2, touching: [(0, 1)], fixed }, :merging, 1)
}

test "one cell is a maze" {
  expect carve_and_check(Request { cell_count: 1 }, each(Style.all), 1)
}

test "a maze that's all fixed comes back as it was" {
  layout = Circle.new(5).layout
  var rng = random.new(1)
  first = carve(layout, :merging, edit rng)
  fixed = each(Fixed { walls: first.walls() }, Fixed { passages: first.passages() })
  expect carve(layout, each(Style.all), edit rng, fixed).passages() == first.passages()
}

test "any part of a larger maze can be fixed, and one change to the whole of it is refused" {
  var rng = random.new(each(0..4))
  style = each(Style.all)
  layout = Grid.hexagonal(7, 7).layout
  maze = carve(layout, :backtracking, edit rng)
  (walls, passages) = (maze.walls(), maze.passages())
  request = Request { cell_count: layout.cell_count, touching: layout.borders }

  part = Fixed { walls: rng.sample(walls, 40), passages: rng.sample(passages, 30) }
  expect carve_and_check(Request { ..request, fixed: part }, style, 1)

  one_more_passage = Fixed { passages: passages + rng.sample(walls, 1) }
  expect not carve_and_check(Request { ..request, fixed: one_more_passage }, style, 1)

  one_more_wall = Fixed { walls: walls + rng.sample(passages, 1) }
  expect not carve_and_check(Request { ..request, fixed: one_more_wall }, style, 1)
}

test "the random numbers choose the maze, and the order of the author's lists doesn't" {
  style = each(Style.all)
  layout = Grid.hexagonal(8, 8).layout
  backward = Layout.new(64, layout.borders.reversed().map(((a, b)) => (b, a)))

  var rng = random.new(7), same = random.new(7)
  first = carve(layout, style, edit rng, Fixed { passages: [(0, 1), (1, 2)] })
  again = carve(backward, style, edit same, Fixed { passages: [(2, 1), (1, 0)] })
  expect again.passages() == first.passages()
  expect carve(layout, style, edit rng, first.fixed).passages() != first.passages()
}
