// Tells which walls would spoil a solution if they were opened.

import ./layout { Cell }
import ./passages { Passages }
import ./routes { Trail, is_route, is_walk }
import ./solution { Solution, has_no_new_way }
import ./survey { Survey }

// Each cell's distance from the solution's two ends, kept up to date as loops are added. A cell
// that's `steps` or more away can't be part of a shortcut, so its distance is held at `steps`,
// which saves updating it.
pub type Shortcuts { steps: Int, to_entrance: List<Int>, to_exit: List<Int> }

// Whether no distance is more than the true one, so that no shortcut can be missed.
pub spec fn Shortcuts.describes(self, passages: Passages, solution: Solution) -> Bool {
  @steps == solution.route.size - 1
    and is_lower_bound(@to_entrance, passages, solution.entrance)
    and is_lower_bound(@to_exit, passages, solution.exit)
}

spec fn is_lower_bound(distances: [Int], passages: Passages, goal: Int) -> Bool {
  0 <= goal < distances.size and distances[goal] <= 0 and is_gradual(distances, passages)
}

// Whether the distance rises by at most one along each passage.
spec fn is_gradual(distances: [Int], passages: Passages) -> Bool {
  distances.size == passages.exits.size and every cell in 0..distances.size {
    every other in 0..distances.size {
      if passages.joins(cell, other) { distances[other] <= distances[cell] + 1 }
    }
  }
}

// The same, apart from the passage between two cells.
spec fn is_gradual_but(distances: [Int], passages: Passages, a: Int, b: Int) -> Bool {
  distances.size == passages.exits.size and every cell in 0..distances.size {
    every other in 0..distances.size {
      if passages.joins(cell, other) {
        distances[other] <= distances[cell] + 1
          or (cell == a and other == b)
          or (cell == b and other == a)
      }
    }
  }
}

pub fn Shortcuts.of(passages: Passages, solution: Solution) -> Shortcuts {
  claim result.describes(passages, solution)

  steps = solution.steps()
  Shortcuts {
    steps,
    to_entrance: distances_to(passages, solution.entrance, steps),
    to_exit: distances_to(passages, solution.exit, steps),
  }
}

fn distances_to(passages: Passages, goal: Cell, most: Int) -> List<Int> {
  claim is_lower_bound(result, passages, goal)

  Survey.of(passages, goal).distances.map(distance => min(distance, most))
}

// Whether a way through this wall, in either direction, would be as short as the solution or
// shorter.
pub fn Shortcuts.has(self, a: Cell, b: Cell) -> Bool {
  claim result == @includes(a, b)

  @to_entrance[a] + 1 + @to_exit[b] <= @steps or @to_entrance[b] + 1 + @to_exit[a] <= @steps
}

pub spec fn Shortcuts.includes(self, a: Int, b: Int) -> Bool {
  (@to_entrance.get(a) else 0) + 1 + (@to_exit.get(b) else 0) <= @steps
    or (@to_entrance.get(b) else 0) + 1 + (@to_exit.get(a) else 0) <= @steps
}

// Takes account of a passage that has just been opened.
pub fn Shortcuts.update(edit self, passages: Passages, a: Cell, b: Cell) {
  proved require is_gradual_but(@to_entrance, passages, a, b)
  proved require is_gradual_but(@to_exit, passages, a, b)
  claim @steps == old @steps
    and is_gradual(@to_entrance, passages)
    and is_gradual(@to_exit, passages)
  claim every cell in 0..passages.exits.size {
    @to_entrance[cell] <= (old @to_entrance)[cell] and @to_exit[cell] <= (old @to_exit)[cell]
  }

  shorten(edit @to_entrance, passages, a, b)
  shorten(edit @to_exit, passages, a, b)
}

// Searches breadth first from a new passage, through just the cells that it brings nearer.
fn shorten(edit distances: List<Int>, passages: Passages, a: Cell, b: Cell) {
  proved require is_gradual_but(distances, passages, a, b)
  claim is_gradual(distances, passages)
  claim every cell, distance in distances { distance <= (old distances)[cell] }

  (near, far) = if distances[a] <= distances[b] { (a, b) } else { (b, a) }
  if distances[far] <= distances[near] + 1 { return }

  distances[far] = distances[near] + 1
  var queue: List<Cell> = [far], at = 0
  while at < queue.size {
    invariant distances.size == passages.exits.size and 0 <= at <= queue.size

    // Only a cell that's waiting in the queue can have a neighbor that's too far.
    invariant every c in 0..distances.size {
      is_settled(distances, passages, c) or any i in at..queue.size { queue[i] == c }
    }

    cell = queue[at]
    for exit, other in passages.exits[cell] {
      invariant every i in 0..exit { distances[passages.exits[cell][i]] <= distances[cell] + 1 }
      invariant every c in 0..distances.size {
        c == cell
          or is_settled(distances, passages, c)
          or any i in at + 1..queue.size { queue[i] == c }
      }

      if distances[other] > distances[cell] + 1 {
        distances[other] = distances[cell] + 1
        queue.push(other)
      }
    }

    at += 1
  }
}

// Whether none of a cell's neighbors is more than one step farther than it is.
spec fn is_settled(distances: [Int], passages: Passages, cell: Int) -> Bool {
  0 <= cell < passages.exits.size
    and distances.size == passages.exits.size
    and every other in passages.exits[cell] { distances[other] <= distances[cell] + 1 }
}

proof fn walk_is_no_shorter(
  distances: [Int],
  passages: Passages,
  cells: [Int],
  from: Int,
  goal: Int,
) {
  require is_lower_bound(distances, passages, goal), is_walk(passages, cells, from, goal)
  claim distances[from] < cells.size
  decreases cells.size

  if cells.size > 1 {
    walk_is_no_shorter(distances, passages, cells[1..], cells[1], goal)
  }
}

// A route to the exit that takes the new passage is too long to finish a way that's as short as the
// solution. It only takes that passage once, so the old distances hold on both sides of it.
proof fn new_route_is_long(
  shortcuts: Shortcuts,
  solution: Solution,
  before: Passages,
  after: Passages,
  a: Cell,
  b: Cell,
  cells: [Int],
  from: Int,
) {
  require shortcuts.describes(before, solution), after.adds(before, a, b)
  require before.has_cell(a), before.has_cell(b), not shortcuts.includes(a, b)
  require is_route(after, cells, from, solution.exit)
  claim is_walk(before, cells, from, solution.exit)
    or (cells.has(a)
      and cells.has(b)
      and shortcuts.to_entrance[from] + cells.size - 1 > shortcuts.steps)
  decreases cells.size

  if cells.size > 1 {
    (next, rest) = (cells[1], cells[1..])
    new_route_is_long(shortcuts, solution, before, after, a, b, rest, next)
    if is_walk(before, rest, next, solution.exit) {
      walk_is_no_shorter(shortcuts.to_exit, before, rest, next, solution.exit)
    }
  }
}

pub proof fn opening_keeps_solution(
  shortcuts: Shortcuts,
  solution: Solution,
  before: Passages,
  after: Passages,
  a: Cell,
  b: Cell,
) {
  require shortcuts.describes(before, solution), after.adds(before, a, b)
  require before.has_cell(a), before.has_cell(b), not shortcuts.includes(a, b)
  claim has_no_new_way(solution, before, after)

  prove every way: Trail {
    if is_route(after, way.cells, solution.entrance, solution.exit)
        and way.cells.size <= solution.route.size {
      is_route(before, way.cells, solution.entrance, solution.exit)
    }
  } by {
    new_route_is_long(shortcuts, solution, before, after, a, b, way.cells, solution.entrance)
  }
}
