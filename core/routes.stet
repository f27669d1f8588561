// What the claims mean by a route. None of this is compiled.

import ./passages { Passages, has_no_repeats }

// Any list of cells, however long, for a claim to range over.
pub spec data Trail { cells: List<Int> }

// Whether these cells lead from one cell to another through open passages.
pub spec fn is_walk(passages: Passages, cells: [Int], from: Int, to: Int) -> Bool {
  cells.size >= 1
    and cells[0] == from
    and cells[cells.size - 1] == to
    and (every cell in cells { 0 <= cell < passages.exits.size })
    and every at in 1..cells.size { passages.joins(cells[at - 1], cells[at]) }
}

// A route is a walk that visits no cell twice.
pub spec fn is_route(passages: Passages, cells: [Int], from: Int, to: Int) -> Bool {
  is_walk(passages, cells, from, to) and has_no_repeats(cells)
}

pub spec fn is_shortest_route(passages: Passages, cells: [Int], from: Int, to: Int) -> Bool {
  is_route(passages, cells, from, to) and every other: Trail {
    if is_walk(passages, other.cells, from, to) { cells.size <= other.cells.size }
  }
}

// Whether any other route that's as long, where it first parts from this one, goes to a higher
// cell.
pub spec fn is_lowest_route(passages: Passages, cells: [Int], from: Int, to: Int) -> Bool {
  every other: Trail {
    if is_route(passages, other.cells, from, to) and other.cells.size == cells.size {
      is_no_higher(cells, other.cells)
    }
  }
}

pub spec fn is_no_higher(cells: [Int], others: [Int]) -> Bool {
  cells.size == others.size and every at in 0..cells.size {
    if (every earlier in 0..at { cells[earlier] == others[earlier] }) { cells[at] <= others[at] }
  }
}

// Whether exactly one route joins any two cells.
pub spec fn is_perfect(passages: Passages) -> Bool {
  every from in 0..passages.exits.size {
    every to in 0..passages.exits.size { has_one_route(passages, from, to) }
  }
}

pub spec fn has_one_route(passages: Passages, from: Int, to: Int) -> Bool {
  any route: Trail {
    is_route(passages, route.cells, from, to) and every other: Trail {
      if is_route(passages, other.cells, from, to) { other.cells == route.cells }
    }
  }
}

// Whether no route, between any two cells, is longer than this one.
pub spec fn is_longest(passages: Passages, cells: [Int]) -> Bool {
  every other: Trail {
    if other.cells.size > cells.size {
      not is_route(passages, other.cells, other.cells[0], other.cells[other.cells.size - 1])
    }
  }
}

// Whether one cell can be reached from another in at most this many steps.
pub spec fn is_within(passages: Passages, from: Int, to: Int, steps: Int) -> Bool {
  any walk: Trail {
    is_walk(passages, walk.cells, from, to) and walk.cells.size <= steps + 1
  }
}

// Whether no cell is farther from either of two cells than they are from each other.
pub spec fn are_mutually_farthest(passages: Passages, a: Int, b: Int) -> Bool {
  every steps: Int {
    if is_within(passages, a, b, steps) {
      every cell in 0..passages.exits.size {
        is_within(passages, cell, a, steps) and is_within(passages, cell, b, steps)
      }
    }
  }
}
