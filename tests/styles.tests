// Ties each style that's given to `carve` to the mazes that come out. The odds of each maze are
// worked out from the style's textbook description, by following every choice that it could make.

import mazes { Fixed, Grid, Pair, Style, carve }
import random
import ./model { Request, Sketch, reachable, tidy }
import ./odds { Odds, Tally, even_odds, fits }
import ./samples { along }

// Merging opens any border between cells that aren't joined yet.
fn add_merging_odds(request: Request, passages: [Pair], chance: F64, edit odds: Odds) {
  choices = request.free_borders().filter(((a, b)) => not reachable(passages, a).has(b))
  if choices.is_empty() { odds.get_or_insert(passages.sorted(), 0.0) += chance }
  for border in choices {
    add_merging_odds(request, passages + [border], chance / F64(choices.size), edit odds)
  }
}

// Backtracking goes on from the end of its trail into any new cell, and backs up if there's none.
fn add_backtracking_odds(
  request: Request,
  passages: [Pair],
  trail: [Int],
  chance: F64,
  edit odds: Odds,
) {
  end = trail.last() else {
    odds.get_or_insert(passages.sorted(), 0.0) += chance
    return
  }

  here = reachable(request.fixed.passages, end)
  visited = reachable(passages, end)
  choices = request.free_borders().filter(((a, b)) => {
    (here.has(a) or here.has(b)) and visited.has(a) != visited.has(b)
  })

  if choices.is_empty() {
    add_backtracking_odds(request, passages, trail[..trail.size - 1], chance, edit odds)
  }

  for (a, b) in choices {
    longer = trail + [if here.has(a) { b } else { a }]
    add_backtracking_odds(
      request,
      passages + [(a, b)],
      longer,
      chance / F64(choices.size),
      edit odds,
    )
  }
}

fn odds_of(style: Style, request: Request) -> Odds {
  var odds = Odds()
  passages = request.fixed.passages
  match style {
    :loop_erased_walk => return even_odds(request.mazes())
    :merging => add_merging_odds(request, passages, 1.0, edit odds)
    :backtracking => {
      // Cells that fixed passages join count as one place to start.
      cells = List.filled_by(request.cell_count, cell => cell)
      starts = cells.filter(cell => reachable(passages, cell)[0] == cell)
      for start in starts {
        add_backtracking_odds(request, passages, [start], 1.0 / F64(starts.size), edit odds)
      }
    }
  }

  odds
}

// On `two_hubs`, it takes this many tries to be sure of telling loop-erased walking from merging.
fn tally_of(style: Style, request: Request) -> Tally {
  layout = request.layout()
  var rng = random.new(1), tally = Tally()
  for _ in 0..80_000 {
    tally.increment(carve(layout, style, edit rng, request.fixed).passages())
  }

  tally
}

// No other style's odds may fit, or the request would be too simple to tell them apart.
fn check_style(style: Style, request: Request) {
  tally = tally_of(style, request)
  expect Style.all.filter(other => fits(tally, odds_of(other, request))) == [style]
}

// Cells 0 and 1 touch all of the others.
const two_hubs: List<Pair> = [(0, 1), (0, 2), (0, 3), (0, 4), (1, 2), (1, 3), (1, 4)]

test "each style makes each maze as often as it should" {
  check_style(each(Style.all), Request { cell_count: 5, touching: two_hubs })
}

test "a style keeps its odds around fixed walls" {
  walls: List<Pair> = [(2, 3), (3, 4)]
  request = Request { cell_count: 5, touching: two_hubs + walls, fixed: Fixed { walls } }
  check_style(each(Style.all), request)
}

test "a style keeps its odds where fixed passages give two regions several borders" {
  touching = Grid.hexagonal(3, 2).layout.borders
  fixed = Fixed { passages: [(0, 1), (1, 2), (3, 4)] }
  check_style(each(Style.all), Request { cell_count: 6, touching, fixed })
}

test "a style keeps its odds with both walls and passages fixed" {
  touching = Grid.square(3, 3).layout.borders
  fixed = Fixed { walls: [(0, 1)], passages: [(3, 4), (4, 5), (6, 7)] }
  check_style(each(Style.all), Request { cell_count: 9, touching, fixed })
}

fn dead_end_percent(style: Style) -> Int {
  var rng = random.new(1)
  (carve(Grid.square(100, 100).layout, style, edit rng).dead_ends().size + 50) / 100
}

// A style is the same on a layout that's too large to list its mazes. These are known to leave
// about 10, 29 and 30 percent of a large grid as dead ends.
expect 9 <= dead_end_percent(:backtracking) <= 11
expect 28 <= dead_end_percent(:loop_erased_walk) <= 30
expect 29 <= dead_end_percent(:merging) <= 31

// Every maze is equally likely in a request that's too simple to tell the styles apart, too.
fn check_walk(cell_count: Int, touching: [Pair], fixed: Fixed = Fixed {}) {
  request = Request { cell_count, touching: tidy(touching), fixed }
  expect fits(tally_of(:loop_erased_walk, request), even_odds(request.mazes()))
}

test "loop-erased walking keeps its odds on both sides of a bridge" {
  triangle: List<Pair> = [(6, 7), (6, 8), (7, 8)]
  check_walk(9, two_hubs + [(4, 5), (5, 6)] + triangle)
}

test "loop-erased walking keeps its odds along corridors of different lengths" {
  check_walk(9, along([0, 1]) + along([0, 2, 3, 1]) + along([1, 4, 5, 6, 7, 8, 0]))
}

test "loop-erased walking keeps its odds where a corridor comes back to where it began" {
  check_walk(6, along([0, 1, 2, 3, 4, 5, 0]))
  check_walk(7, along([3, 0, 1, 3, 2, 4, 5, 6, 3]))

  // Cells 0 and 1 are carved as one, which has two borders with cell 2.
  check_walk(6, along([0, 1, 2, 0, 3, 4, 5, 1]), Fixed { passages: [(0, 1)] })
}

test "loop-erased walking keeps its odds on any small request" {
  request = Sketch { seed: u32(each(0..30)), cell_count: 7 }.request()
  if request.can_be_met() {
    check_walk(request.cell_count, request.touching, request.fixed)
  }
}
