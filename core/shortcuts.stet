// Tells which walls would spoil a solution if they were opened.

import ./layout { Cell }
import ./passages { Passages }
import ./routes { Trail, is_route, is_walk }
import ./solution { Solution, has_no_new_way }
import ./survey { Survey }

// Each cell's distance from the solution's two ends, kept up to date as loops are added.
//
// Exact distances would be slow to keep, since a loop in a long corridor brings all the rest of it
// nearer. So they're only exact within about `margin` steps of the solution. Beyond that the lower
// bounds level off, and a loop there changes nothing. The margin grows when a wall needs it to.
pub type Shortcuts { steps: Int, margin: Int, to_entrance: List<Distance>, to_exit: List<Distance> }

// The bounds on a number of steps. They're small, since updating them mostly waits for memory.
type Distance { at_least: i32, at_most: i32 }

// Whether no lower bound is more than the true distance, so that no shortcut can be missed.
pub spec fn Shortcuts.describes(self, passages: Passages, solution: Solution) -> Bool {
  @steps == solution.route.size - 1
    and is_lower_bound(@to_entrance, passages, solution.entrance)
    and is_lower_bound(@to_exit, passages, solution.exit)
}

spec fn is_lower_bound(distances: [Distance], passages: Passages, goal: Int) -> Bool {
  0 <= goal < distances.size and distances[goal].at_least <= 0 and is_gradual(distances, passages)
}

// Whether the distance rises by at most one along each passage.
spec fn is_gradual(distances: [Distance], passages: Passages) -> Bool {
  distances.size == passages.exits.size and every cell in 0..distances.size {
    every other in 0..distances.size {
      if passages.joins(cell, other) { distances[other].at_least <= distances[cell].at_least + 1 }
    }
  }
}

// The same, apart from the passage between two cells.
spec fn is_gradual_but(distances: [Distance], passages: Passages, a: Int, b: Int) -> Bool {
  distances.size == passages.exits.size and every cell in 0..distances.size {
    every other in 0..distances.size {
      if passages.joins(cell, other) {
        distances[other].at_least <= distances[cell].at_least + 1
          or (cell == a and other == b)
          or (cell == b and other == a)
      }
    }
  }
}

pub fn Shortcuts.of(passages: Passages, solution: Solution, margin: Int) -> Shortcuts {
  require margin >= 1
  claim result.describes(passages, solution)

  steps = solution.steps()
  entrance = Survey.of(passages, solution.entrance)
  exit = Survey.of(passages, solution.exit)
  Shortcuts {
    steps,
    margin,
    to_entrance: bound_distances(passages, entrance, exit, steps, margin),
    to_exit: bound_distances(passages, exit, entrance, steps, margin),
  }
}

fn bound_distances(
  passages: Passages,
  to_goal: Survey,
  to_other_end: Survey,
  steps: Int,
  margin: Int,
) -> List<Distance> {
  proved require to_goal.describes(passages), to_other_end.describes(passages)
  claim is_lower_bound(result, passages, to_goal.goal)

  List.filled_by(to_goal.distances.size, cell => {
    exact = to_goal.distances[cell]

    // This is how far along the solution the cell branches off, so it's level along a side branch.
    along = (steps + exact - to_other_end.distances[cell]).floor_div(2)

    // A cell that's `steps` or more away can't be part of a shortcut, whatever the margin.
    Distance { at_least: i32(min(exact, min(along + margin, steps))), at_most: i32(exact) }
  })
}

// Widens the margin until the bounds can tell, for each wall between `cell` and one of `others`,
// whether it's a shortcut. They always can once the margin is as long as the solution.
pub fn Shortcuts.resolve(
  edit self,
  passages: Passages,
  solution: Solution,
  cell: Cell,
  others: [Cell],
) {
  proved require @describes(passages, solution)
  claim @describes(passages, solution)

  while others.any(other => @has(cell, other) and not @surely_has(cell, other)) {
    self = Shortcuts.of(passages, solution, @margin * 4)
  }
}

// Whether a way through this wall, in either direction, would be as short as the solution or
// shorter. Unless the wall has just been resolved, a yes is only a maybe.
pub fn Shortcuts.has(self, a: Cell, b: Cell) -> Bool {
  claim result == @includes(a, b)

  Int(@to_entrance[a].at_least) + 1 + @to_exit[b].at_least <= @steps
    or Int(@to_entrance[b].at_least) + 1 + @to_exit[a].at_least <= @steps
}

fn Shortcuts.surely_has(self, a: Cell, b: Cell) -> Bool {
  Int(@to_entrance[a].at_most) + 1 + @to_exit[b].at_most <= @steps
    or Int(@to_entrance[b].at_most) + 1 + @to_exit[a].at_most <= @steps
}

pub spec fn Shortcuts.includes(self, a: Int, b: Int) -> Bool {
  least_at(@to_entrance, a) + 1 + least_at(@to_exit, b) <= @steps
    or least_at(@to_entrance, b) + 1 + least_at(@to_exit, a) <= @steps
}

spec fn least_at(distances: [Distance], cell: Int) -> Int { distances.get(cell)?.at_least else 0 }

// Takes account of a passage that has just been opened.
pub fn Shortcuts.update(edit self, passages: Passages, a: Cell, b: Cell) {
  proved require is_gradual_but(@to_entrance, passages, a, b)
  proved require is_gradual_but(@to_exit, passages, a, b)
  claim @steps == old @steps
    and is_gradual(@to_entrance, passages)
    and is_gradual(@to_exit, passages)
  claim every cell in 0..passages.exits.size {
    @to_entrance[cell].at_least <= (old @to_entrance)[cell].at_least
      and @to_exit[cell].at_least <= (old @to_exit)[cell].at_least
  }

  shorten(edit @to_entrance, passages, a, b)
  shorten(edit @to_exit, passages, a, b)
}

// Searches breadth first from a new passage, through just the cells whose lower bounds it lowers.
// The upper bounds of other cells may now be loose, but are still true.
fn shorten(edit distances: List<Distance>, passages: Passages, a: Cell, b: Cell) {
  proved require is_gradual_but(distances, passages, a, b)
  claim is_gradual(distances, passages)
  claim every cell, distance in distances { distance.at_least <= (old distances)[cell].at_least }

  (near, far) = if distances[a].at_least <= distances[b].at_least { (a, b) } else { (b, a) }
  if distances[far].at_least <= distances[near].at_least + 1 { return }

  distances[far] = distances[far].by_way_of(distances[near])
  var queue: List<Cell> = [far], at = 0
  while at < queue.size {
    // Only a cell that's waiting in the queue can have a neighbor that's too far.
    invariant every c in 0..distances.size {
      is_settled(distances, passages, c) or any i in at..queue.size { queue[i] == c }
    }

    cell = queue[at]
    for exit, other in passages.exits[cell] {
      invariant every i in 0..exit {
        distances[passages.exits[cell][i]].at_least <= distances[cell].at_least + 1
      }

      invariant every c in 0..distances.size {
        c == cell
          or is_settled(distances, passages, c)
          or any i in at + 1..queue.size { queue[i] == c }
      }

      if distances[other].at_least > distances[cell].at_least + 1 {
        distances[other] = distances[other].by_way_of(distances[cell])
        queue.push(other)
      }
    }

    at += 1
  }
}

// Returns a cell's bounds, once a neighbor's lower bound has brought it nearer.
fn Distance.by_way_of(self, neighbor: Distance) -> Distance {
  Distance { at_least: neighbor.at_least + 1, at_most: min(@at_most, neighbor.at_most + 1) }
}

// Whether none of a cell's neighbors is more than one step farther than it is.
spec fn is_settled(distances: [Distance], passages: Passages, cell: Int) -> Bool {
  0 <= cell < passages.exits.size
    and distances.size == passages.exits.size
    and every other in passages.exits[cell] {
      distances[other].at_least <= distances[cell].at_least + 1
    }
}

proof fn walk_is_no_shorter(
  distances: [Distance],
  passages: Passages,
  cells: [Int],
  from: Int,
  goal: Int,
) {
  require is_lower_bound(distances, passages, goal), is_walk(passages, cells, from, goal)
  claim distances[from].at_least < cells.size
  decreases cells.size

  if cells.size > 1 {
    walk_is_no_shorter(distances, passages, cells[1..], cells[1], goal)
  }
}

// A route to the exit that takes the new passage is too long to finish a way that's as short as the
// solution. It only takes that passage once, so the old distances hold on both sides of it.
proof fn new_route_is_long(
  shortcuts: Shortcuts,
  solution: Solution,
  before: Passages,
  after: Passages,
  a: Cell,
  b: Cell,
  cells: [Int],
  from: Int,
) {
  require shortcuts.describes(before, solution), after.adds(before, a, b)
  require before.has_cell(a), before.has_cell(b), not shortcuts.includes(a, b)
  require is_route(after, cells, from, solution.exit)
  claim is_walk(before, cells, from, solution.exit)
    or (cells.has(a)
      and cells.has(b)
      and shortcuts.to_entrance[from].at_least + cells.size - 1 > shortcuts.steps)
  decreases cells.size

  if cells.size > 1 {
    (next, rest) = (cells[1], cells[1..])
    new_route_is_long(shortcuts, solution, before, after, a, b, rest, next)
    if is_walk(before, rest, next, solution.exit) {
      walk_is_no_shorter(shortcuts.to_exit, before, rest, next, solution.exit)
    }
  }
}

pub proof fn opening_keeps_solution(
  shortcuts: Shortcuts,
  solution: Solution,
  before: Passages,
  after: Passages,
  a: Cell,
  b: Cell,
) {
  require shortcuts.describes(before, solution), after.adds(before, a, b)
  require before.has_cell(a), before.has_cell(b), not shortcuts.includes(a, b)
  claim has_no_new_way(solution, before, after)

  prove every way: Trail {
    if is_route(after, way.cells, solution.entrance, solution.exit)
        and way.cells.size <= solution.route.size {
      is_route(before, way.cells, solution.entrance, solution.exit)
    }
  } by {
    new_route_is_long(shortcuts, solution, before, after, a, b, way.cells, solution.entrance)
  }
}
