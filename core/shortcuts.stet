// Tells which walls would spoil a solution if they were opened. A wall is a shortcut if a way
// through it would be as short as the solution or shorter, and any other wall is harmless.

import ./bounds { Bounds, bound_distances, is_lower_bound, least_at, shorten, walk_is_no_shorter }
import ./layout { Cell }
import ./passages { Passages }
import ./routes { Trail, is_route, is_walk }
import ./solution { Solution }
import ./survey { Survey }
import ./uniqueness { has_no_new_way }

// Bounds on each cell's distance from the solution's two ends, kept up to date as loops are added.
// They're only exact within about `margin` steps of the solution, which grows when a wall needs it.
pub type Shortcuts {
  pub readonly solution: Solution,
  margin: Int,
  to_entrance: List<Bounds>,
  to_exit: List<Bounds>,
}

// Each widening costs two surveys, but a margin that overshoots makes every later loop cost more.
// Fourfold, a million cells need at most five widenings. Doubling was measured to be about as
// quick, and growing eightfold took over twice as long on most seeds of a wide lane.
const margin_growth = 4

// What the bounds say about a wall. They're never unsure once the margin is as long as the
// solution.
type Verdict = harmless | shortcut | unsure

// Whether no lower bound is more than the true distance, so that no shortcut can be missed.
pub spec fn Shortcuts.describes(self, passages: Passages) -> Bool {
  is_lower_bound(@to_entrance, passages, @solution.entrance)
    and is_lower_bound(@to_exit, passages, @solution.exit)
}

// Whether the lower bounds show that a way through this wall, in either direction, would be longer
// than the solution.
pub spec fn Shortcuts.shows_harmless(self, a: Int, b: Int) -> Bool {
  least_at(@to_entrance, a) + 1 + least_at(@to_exit, b) > @solution.route.size - 1
    and least_at(@to_entrance, b) + 1 + least_at(@to_exit, a) > @solution.route.size - 1
}

pub fn Shortcuts.of(passages: Passages, take solution: Solution, margin: Int) -> Shortcuts {
  require margin >= 1
  claim result.solution == old solution and result.describes(passages)

  entrance = Survey.of(passages, solution.entrance)
  exit = Survey.of(passages, solution.exit)
  to_entrance = bound_distances(passages, entrance, exit, solution.steps(), margin)
  to_exit = bound_distances(passages, exit, entrance, solution.steps(), margin)
  Shortcuts { solution, margin, to_entrance, to_exit }
}

// Returns just those of `others` whose walls with `cell` are harmless. It first widens the margin
// until the bounds are sure of them all.
pub fn Shortcuts.harmless_among(
  edit self,
  passages: Passages,
  cell: Cell,
  others: [Cell],
) -> List<Cell> {
  proved require @describes(passages)
  claim @solution == old @solution and @describes(passages)
  claim every other in result { others.has(other) and @shows_harmless(cell, other) }

  while others.any(other => @judge(cell, other) == :unsure) {
    self = Shortcuts.of(passages, @solution, @margin * margin_growth)
  }

  others.filter(other => @judge(cell, other) == :harmless)
}

fn Shortcuts.judge(self, a: Cell, b: Cell) -> Verdict {
  claim (result == :harmless) == @shows_harmless(a, b)

  if Int(@to_entrance[a].at_least) + 1 + @to_exit[b].at_least > @solution.steps()
      and Int(@to_entrance[b].at_least) + 1 + @to_exit[a].at_least > @solution.steps() {
    :harmless
  } else if Int(@to_entrance[a].at_most) + 1 + @to_exit[b].at_most <= @solution.steps()
      or Int(@to_entrance[b].at_most) + 1 + @to_exit[a].at_most <= @solution.steps() {
    :shortcut
  } else {
    :unsure
  }
}

// Opens a harmless wall, and brings the bounds up to date.
pub fn Shortcuts.open(edit self, edit passages: Passages, a: Cell, b: Cell) {
  proved require @describes(passages), @shows_harmless(a, b)
  claim passages.adds(old passages, a, b) and has_no_new_way(@solution, old passages, passages)
  claim @solution == old @solution and @describes(passages)

  passages.open(a, b)
  proof opening_keeps_solution(self, old passages, passages, a, b)
  shorten(edit @to_entrance, passages, a, b)
  shorten(edit @to_exit, passages, a, b)
}

// A route to the exit that takes the new passage is too long to finish a way that's as short as the
// solution. It only takes that passage once, so the old bounds hold on both sides of it.
proof fn new_route_is_long(
  shortcuts: Shortcuts,
  before: Passages,
  after: Passages,
  a: Cell,
  b: Cell,
  cells: [Int],
  from: Int,
) {
  require shortcuts.describes(before), after.adds(before, a, b)
  require before.has_cell(a), before.has_cell(b), shortcuts.shows_harmless(a, b)
  require is_route(after, cells, from, shortcuts.solution.exit)
  claim is_walk(before, cells, from, shortcuts.solution.exit)
    or (cells.has(a)
      and cells.has(b)
      and shortcuts.to_entrance[from].at_least + cells.size > shortcuts.solution.route.size)
  decreases cells.size

  if cells.size > 1 {
    (next, rest) = (cells[1], cells[1..])
    new_route_is_long(shortcuts, before, after, a, b, rest, next)
    if is_walk(before, rest, next, shortcuts.solution.exit) {
      walk_is_no_shorter(shortcuts.to_exit, before, rest, next, shortcuts.solution.exit)
    }
  }
}

proof fn opening_keeps_solution(
  shortcuts: Shortcuts,
  before: Passages,
  after: Passages,
  a: Cell,
  b: Cell,
) {
  require shortcuts.describes(before), after.adds(before, a, b)
  require before.has_cell(a), before.has_cell(b), shortcuts.shows_harmless(a, b)
  claim has_no_new_way(shortcuts.solution, before, after)

  solution = shortcuts.solution
  prove every way: Trail {
    if is_route(after, way.cells, solution.entrance, solution.exit)
        and way.cells.size <= solution.route.size {
      is_route(before, way.cells, solution.entrance, solution.exit)
    }
  } by {
    new_route_is_long(shortcuts, before, after, a, b, way.cells, solution.entrance)
  }
}
