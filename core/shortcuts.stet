// Tells which walls would spoil a solution if they were opened.

import ./bounds {
  Bounds, bound_distances, is_gradual, is_gradual_but, is_lower_bound, least_at, shorten,
  walk_is_no_shorter,
}
import ./layout { Cell }
import ./passages { Passages }
import ./routes { Trail, is_route, is_walk }
import ./solution { Solution, has_no_new_way }
import ./survey { Survey }

// Bounds on each cell's distance from the solution's two ends, kept up to date as loops are added.
// They're only exact within about `margin` steps of the solution, which grows when a wall needs it.
pub type Shortcuts { steps: Int, margin: Int, to_entrance: List<Bounds>, to_exit: List<Bounds> }

// Whether no lower bound is more than the true distance, so that no shortcut can be missed.
pub spec fn Shortcuts.describes(self, passages: Passages, solution: Solution) -> Bool {
  @steps == solution.route.size - 1
    and is_lower_bound(@to_entrance, passages, solution.entrance)
    and is_lower_bound(@to_exit, passages, solution.exit)
}

pub fn Shortcuts.of(passages: Passages, solution: Solution, margin: Int) -> Shortcuts {
  require margin >= 1
  claim result.describes(passages, solution)

  steps = solution.steps()
  entrance = Survey.of(passages, solution.entrance)
  exit = Survey.of(passages, solution.exit)
  Shortcuts {
    steps,
    margin,
    to_entrance: bound_distances(passages, entrance, exit, steps, margin),
    to_exit: bound_distances(passages, exit, entrance, steps, margin),
  }
}

// Widens the margin until the bounds can tell, for each wall between `cell` and one of `others`,
// whether it's a shortcut. They always can once the margin is as long as the solution.
pub fn Shortcuts.resolve(
  edit self,
  passages: Passages,
  solution: Solution,
  cell: Cell,
  others: [Cell],
) {
  proved require @describes(passages, solution)
  claim @describes(passages, solution)

  while others.any(other => @has(cell, other) and not @surely_has(cell, other)) {
    self = Shortcuts.of(passages, solution, @margin * 4)
  }
}

// Whether a way through this wall, in either direction, would be as short as the solution or
// shorter. Unless the wall has just been resolved, a yes is only a maybe.
pub fn Shortcuts.has(self, a: Cell, b: Cell) -> Bool {
  claim result == @includes(a, b)

  Int(@to_entrance[a].at_least) + 1 + @to_exit[b].at_least <= @steps
    or Int(@to_entrance[b].at_least) + 1 + @to_exit[a].at_least <= @steps
}

fn Shortcuts.surely_has(self, a: Cell, b: Cell) -> Bool {
  Int(@to_entrance[a].at_most) + 1 + @to_exit[b].at_most <= @steps
    or Int(@to_entrance[b].at_most) + 1 + @to_exit[a].at_most <= @steps
}

pub spec fn Shortcuts.includes(self, a: Int, b: Int) -> Bool {
  least_at(@to_entrance, a) + 1 + least_at(@to_exit, b) <= @steps
    or least_at(@to_entrance, b) + 1 + least_at(@to_exit, a) <= @steps
}

// Takes account of a passage that has just been opened.
pub fn Shortcuts.update(edit self, passages: Passages, a: Cell, b: Cell) {
  proved require is_gradual_but(@to_entrance, passages, a, b)
  proved require is_gradual_but(@to_exit, passages, a, b)
  claim @steps == old @steps
    and is_gradual(@to_entrance, passages)
    and is_gradual(@to_exit, passages)
  claim every cell in 0..passages.exits.size {
    @to_entrance[cell].at_least <= (old @to_entrance)[cell].at_least
      and @to_exit[cell].at_least <= (old @to_exit)[cell].at_least
  }

  shorten(edit @to_entrance, passages, a, b)
  shorten(edit @to_exit, passages, a, b)
}

// A route to the exit that takes the new passage is too long to finish a way that's as short as the
// solution. It only takes that passage once, so the old distances hold on both sides of it.
proof fn new_route_is_long(
  shortcuts: Shortcuts,
  solution: Solution,
  before: Passages,
  after: Passages,
  a: Cell,
  b: Cell,
  cells: [Int],
  from: Int,
) {
  require shortcuts.describes(before, solution), after.adds(before, a, b)
  require before.has_cell(a), before.has_cell(b), not shortcuts.includes(a, b)
  require is_route(after, cells, from, solution.exit)
  claim is_walk(before, cells, from, solution.exit)
    or (cells.has(a)
      and cells.has(b)
      and shortcuts.to_entrance[from].at_least + cells.size - 1 > shortcuts.steps)
  decreases cells.size

  if cells.size > 1 {
    (next, rest) = (cells[1], cells[1..])
    new_route_is_long(shortcuts, solution, before, after, a, b, rest, next)
    if is_walk(before, rest, next, solution.exit) {
      walk_is_no_shorter(shortcuts.to_exit, before, rest, next, solution.exit)
    }
  }
}

pub proof fn opening_keeps_solution(
  shortcuts: Shortcuts,
  solution: Solution,
  before: Passages,
  after: Passages,
  a: Cell,
  b: Cell,
) {
  require shortcuts.describes(before, solution), after.adds(before, a, b)
  require before.has_cell(a), before.has_cell(b), not shortcuts.includes(a, b)
  claim has_no_new_way(solution, before, after)

  prove every way: Trail {
    if is_route(after, way.cells, solution.entrance, solution.exit)
        and way.cells.size <= solution.route.size {
      is_route(before, way.cells, solution.entrance, solution.exit)
    }
  } by {
    new_route_is_long(shortcuts, solution, before, after, a, b, way.cells, solution.entrance)
  }
}
