// Proofs that a maze has just one solution between two ends, and of when more passages leave its
// route as it was. None of this is compiled.

import ./passages { Passages }
import ./routes { Trail, is_no_higher, is_route }
import ./solution { Solution, is_wrong_turn, solves }

// Whether each route between the solution's ends that's as short as it is, or shorter, was there
// before.
pub spec fn has_no_new_way(solution: Solution, before: Passages, after: Passages) -> Bool {
  every way: Trail {
    if is_route(after, way.cells, solution.entrance, solution.exit)
        and way.cells.size <= solution.route.size {
      is_route(before, way.cells, solution.entrance, solution.exit)
    }
  }
}

// If more passages give no new way that's as short, solving the maze again gives the same route.
pub proof fn route_stays(earlier: Solution, later: Solution, before: Passages, after: Passages) {
  require solves(earlier, before), solves(later, after)
  require earlier.entrance == later.entrance, earlier.exit == later.exit
  require after.includes(before), has_no_new_way(earlier, before, after)
  claim later.route == earlier.route

  (first, second) = (Trail { cells: earlier.route }, Trail { cells: later.route })
  prove is_route(after, first.cells, earlier.entrance, earlier.exit)
  same_cells(first.cells, second.cells, first.cells.size)
}

proof fn same_cells(cells: [Int], others: [Int], size: Int) {
  require is_no_higher(cells, others), is_no_higher(others, cells), 0 <= size <= cells.size
  claim every at in 0..size { cells[at] == others[at] }
  decreases size

  if size > 0 { same_cells(cells, others, size - 1) }
}

// The same passages and ends give the same solution, in whatever order the passages were opened.
pub proof fn solution_is_unique(one: Solution, other: Solution, first: Passages, second: Passages) {
  require solves(one, first), solves(other, second)
  require one.entrance == other.entrance, one.exit == other.exit
  require first.includes(second), second.includes(first)
  claim one == other

  route_stays(one, other, first, second)
  prove every at in 0..one.route.size { one.wrong_turns[at] == other.wrong_turns[at] } by {
    count_same(
      range_list(0, first.exits.size),
      to => is_wrong_turn(first, one.route, at, to),
      to => is_wrong_turn(second, other.route, at, to),
    )
  }
}
