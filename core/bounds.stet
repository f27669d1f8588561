// Bounds on each cell's distance from a goal, which stay true as passages are opened.
//
// Exact distances would be slow to keep, since a loop in a long corridor brings all the rest of it
// nearer. Where the lower bounds are level, a loop changes none of them.

import ./layout { Cell }
import ./passages { Passages }
import ./routes { is_walk }
import ./survey { Survey }

// A cell's fewest steps to the goal are between these two. They're small, since updating them
// mostly waits for memory.
pub data Bounds { at_least: i32, at_most: i32 }

// Whether no cell's lower bound is more than its true distance from the goal.
pub spec fn is_lower_bound(bounds: [Bounds], passages: Passages, goal: Int) -> Bool {
  0 <= goal < bounds.size and bounds[goal].at_least <= 0 and is_gradual(bounds, passages)
}

// Whether the lower bound rises by at most one along each passage.
spec fn is_gradual(bounds: [Bounds], passages: Passages) -> Bool {
  bounds.size == passages.exits.size and every cell in 0..bounds.size {
    every other in 0..bounds.size {
      if passages.joins(cell, other) { bounds[other].at_least <= bounds[cell].at_least + 1 }
    }
  }
}

// The same, apart from the passage between two cells.
spec fn is_gradual_but(bounds: [Bounds], passages: Passages, a: Int, b: Int) -> Bool {
  bounds.size == passages.exits.size and every cell in 0..bounds.size {
    every other in 0..bounds.size {
      if passages.joins(cell, other) {
        bounds[other].at_least <= bounds[cell].at_least + 1
          or (cell == a and other == b)
          or (cell == b and other == a)
      }
    }
  }
}

pub spec fn least_at(bounds: [Bounds], cell: Int) -> Int { bounds.get(cell)?.at_least else 0 }

// Bounds each cell's distance from one end of a solution that has this many steps. The bounds are
// exact within about `margin` steps of the solution, and beyond that the lower ones level off.
pub fn bound_distances(
  passages: Passages,
  to_goal: Survey,
  to_other_end: Survey,
  steps: Int,
  margin: Int,
) -> List<Bounds> {
  proved require to_goal.describes(passages), to_other_end.describes(passages)
  claim is_lower_bound(result, passages, to_goal.goal)

  List.filled_by(to_goal.distances.size, cell => {
    exact = to_goal.distances[cell]

    // This is how far along the solution the cell branches off, so it's level along a side branch.
    along = (steps + exact - to_other_end.distances[cell]).floor_div(2)

    // A cell that's `steps` or more away can't be part of a shortcut, whatever the margin.
    Bounds { at_least: i32(min(exact, min(along + margin, steps))), at_most: i32(exact) }
  })
}

// Searches breadth first from a new passage, through just the cells whose lower bounds it lowers.
// The upper bounds of other cells may now be loose, but are still true.
pub fn shorten(edit bounds: [Bounds], passages: Passages, a: Cell, b: Cell) {
  proved require is_gradual_but(bounds, passages, a, b)
  claim is_gradual(bounds, passages)
  claim every cell, bound in bounds { bound.at_least <= (old bounds)[cell].at_least }

  (near, far) = if bounds[a].at_least <= bounds[b].at_least { (a, b) } else { (b, a) }
  if bounds[far].at_least <= bounds[near].at_least + 1 { return }

  bounds[far] = bounds[far].by_way_of(bounds[near])
  var queue: List<Cell> = [far], at = 0
  while at < queue.size {
    // Only a cell that's waiting in the queue can have a neighbor that's too far.
    invariant every c in 0..bounds.size {
      is_settled(bounds, passages, c) or any i in at..queue.size { queue[i] == c }
    }

    cell = queue[at]
    here = bounds[cell]
    for exit, other in passages.exits[cell] {
      invariant bounds[cell] == here
      invariant every i in 0..exit {
        bounds[passages.exits[cell][i]].at_least <= here.at_least + 1
      }

      invariant every c in 0..bounds.size {
        c == cell
          or is_settled(bounds, passages, c)
          or any i in at + 1..queue.size { queue[i] == c }
      }

      if bounds[other].at_least > here.at_least + 1 {
        bounds[other] = bounds[other].by_way_of(here)
        queue.push(other)
      }
    }

    at += 1
  }
}

// Returns a cell's bounds, once a neighbor's lower bound has brought it nearer.
fn Bounds.by_way_of(self, neighbor: Bounds) -> Bounds {
  Bounds { at_least: neighbor.at_least + 1, at_most: min(@at_most, neighbor.at_most + 1) }
}

// Whether none of a cell's neighbors is more than one step farther than it is.
spec fn is_settled(bounds: [Bounds], passages: Passages, cell: Int) -> Bool {
  0 <= cell < passages.exits.size
    and bounds.size == passages.exits.size
    and every other in passages.exits[cell] { bounds[other].at_least <= bounds[cell].at_least + 1 }
}

pub proof fn walk_is_no_shorter(
  bounds: [Bounds],
  passages: Passages,
  cells: [Int],
  from: Int,
  goal: Int,
) {
  require is_lower_bound(bounds, passages, goal), is_walk(passages, cells, from, goal)
  claim bounds[from].at_least < cells.size
  decreases cells.size

  if cells.size > 1 {
    walk_is_no_shorter(bounds, passages, cells[1..], cells[1], goal)
  }
}
