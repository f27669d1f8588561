// The way through a maze, and how hard it is to find.

import ./counting { count_exits }
import ./doors { Doors }
import ./layout { Cell }
import ./passages { Passages }
import ./routes {
  Trail, are_mutually_farthest, is_longest, is_lowest_route, is_no_higher, is_route,
  is_shortest_route, is_walk, is_within,
}
import ./survey { Survey, is_surveyed, no_shorter_walk }
import ./trees {
  depth_limits_distances, is_tree, is_within_depths, measures_tree, measures_walks, route_size,
  second_survey_finds_longest, second_survey_reaches_all, steps_apart, two_cells_are_farthest,
}

pub data Solution {
  entrance: Cell,
  exit: Cell,
  // The cells from the entrance to the exit, including both.
  route: List<Cell>,
  // For each cell of the route, how many of its passages lead no nearer to the exit. The one that
  // you came in by isn't counted, and there are none at the exit, since you've finished.
  wrong_turns: List<Int>,
}

pub fn Solution.steps(self) -> Int { @route.size - 1 }

// Returns the number of wrong turns along the whole route.
pub fn Solution.difficulty(self) -> Int { @wrong_turns.sum() }

// Whether the route is the lowest of the shortest ones, and the wrong turns are those along it.
pub spec fn solves(solution: Solution, passages: Passages) -> Bool {
  is_shortest_route(passages, solution.route, solution.entrance, solution.exit)
    and is_lowest_route(passages, solution.route, solution.entrance, solution.exit)
    and are_wrong_turns(solution.wrong_turns, passages, solution.route)
}

spec fn are_wrong_turns(counts: [Int], passages: Passages, route: [Int]) -> Bool {
  counts.size == route.size and every at, count in counts {
    count == range_list(0, passages.exits.size).count(to => is_wrong_turn(passages, route, at, to))
  }
}

// Whether a step from `route[at]` to another cell is possible, but neither goes back nor leaves the
// exit as near as the route's own step does.
spec fn is_wrong_turn(passages: Passages, route: [Int], at: Int, to: Int) -> Bool {
  0 <= at < route.size - 1
    and passages.joins(route[at], to)
    and (at == 0 or to != route[at - 1])
    and not is_within(passages, to, route[route.size - 1], route.size - 2 - at)
}

// Whether every cell leads to the exit, and none is farther from it than the entrance. No two cells
// are then more than twice as far apart as the entrance and exit.
pub spec fn is_far_apart(solution: Solution, passages: Passages) -> Bool {
  steps = solution.route.size - 1
  every from in 0..passages.exits.size {
    is_within(passages, from, solution.exit, steps)
      and every to in 0..passages.exits.size { is_within(passages, from, to, 2 * steps) }
  }
}

// Whether no route between allowed doors is longer than the solution, and none that's as long has a
// lower entrance, or the same entrance and a lower exit.
pub spec fn is_best_pair(solution: Solution, passages: Passages, doors: Doors) -> Bool {
  every entrance in 0..passages.exits.size {
    every exit in 0..passages.exits.size {
      every other: Trail {
        if doors.allow(entrance, exit) and is_route(passages, other.cells, entrance, exit) {
          other.cells.size < solution.route.size
            or (other.cells.size == solution.route.size
              and (solution.entrance, solution.exit) <= (entrance, exit))
        }
      }
    }
  }
}

// Whether each route between the solution's ends that's as short as it is, or shorter, was there
// before.
pub spec fn has_no_new_way(solution: Solution, before: Passages, after: Passages) -> Bool {
  every way: Trail {
    if is_route(after, way.cells, solution.entrance, solution.exit)
        and way.cells.size <= solution.route.size {
      is_route(before, way.cells, solution.entrance, solution.exit)
    }
  }
}

// Returns a shortest way from `entrance` to the survey's goal.
pub fn solve(passages: Passages, survey: Survey, entrance: Cell) -> Solution {
  proved require survey.describes(passages)
  claim result.entrance == entrance and result.exit == survey.goal and solves(result, passages)
  claim result.route.size == survey.distances[entrance] + 1

  route = survey.route_from(entrance)
  prove every other: Trail {
    if is_walk(passages, other.cells, entrance, survey.goal) { route.size <= other.cells.size }
  } by {
    no_shorter_walk(passages, survey, other.cells, entrance)
  }

  prove every other: Trail {
    if is_route(passages, other.cells, entrance, survey.goal) and other.cells.size == route.size {
      is_no_higher(route, other.cells)
    }
  } by {
    prove every at in 0..route.size { survey.distances[other.cells[at]] < route.size - at } by {
      no_shorter_walk(passages, survey, other.cells[at..], other.cells[at])
    }
  }

  wrong_turns = count_wrong_turns(passages, survey, route)
  Solution { entrance, exit: survey.goal, route, wrong_turns }
}

// Chooses an entrance and an exit, given a survey of the passages toward any cell. Where there are
// no loops, the cell that's farthest from any other is always one end of a longest route.
pub fn suggest(passages: Passages, survey: Survey) -> Solution {
  proved require survey.describes(passages), survey.reaches_all()
  claim solves(result, passages) and is_far_apart(result, passages)
  claim if is_tree(survey, passages) { is_longest(passages, result.route) }

  to_exit = Survey.of(passages, survey.farthest())
  solution = solve(passages, to_exit, to_exit.farthest())
  prove if is_tree(survey, passages) { is_longest(passages, solution.route) } by {
    second_survey_finds_longest(survey, to_exit, passages, solution.route)
  }

  proof second_survey_reaches_all(survey, to_exit, passages)
  proof depth_limits_distances(to_exit, passages, solution.route.size - 1)
  solution
}

// Chooses the allowed entrance and exit that are farthest apart, given a survey of a maze with no
// loops toward any cell. However many doors there are, that only takes four more surveys.
pub fn suggest_among(doors: Doors, passages: Passages, survey: Survey) -> Solution {
  proved require is_tree(survey, passages)
  claim solves(result, passages) and doors.allow(result.entrance, result.exit)
  claim is_best_pair(result, passages, doors)

  entrances = doors.entrances else List.filled_by(passages.exits.size, cell => cell)
  exits = doors.exits else List.filled_by(passages.exits.size, cell => cell)

  // These are the two exits that are farthest apart. From any cell, no exit is farther than both.
  first = Survey.of(passages, farthest_of(exits, survey.distances))
  second = Survey.of(passages, farthest_of(exits, first.distances))
  to_far_exit = List.filled_by(passages.exits.size, cell => {
    max(first.distances[cell], second.distances[cell])
  })

  // Another exit may be just as far from the entrance as those are, and lower.
  entrance = farthest_of(entrances, to_far_exit)
  to_entrance = Survey.of(passages, entrance)
  exit = farthest_of(exits, to_entrance.distances)
  to_exit = Survey.of(passages, exit)
  solution = solve(passages, to_exit, entrance)

  proof measures_tree(survey, first, passages)
  proof measures_tree(survey, second, passages)
  proof measures_tree(survey, to_entrance, passages)
  proof measures_tree(survey, to_exit, passages)

  // The exit is no nearer than those two, and no other pair can do better than they allow.
  prove solution.route.size > to_far_exit[entrance]
  prove every from in 0..passages.exits.size {
    every to in 0..passages.exits.size {
      every other: Trail {
        if doors.allow(from, to) and is_route(passages, other.cells, from, to) {
          other.cells.size < solution.route.size
            or (other.cells.size == solution.route.size and (entrance, exit) <= (from, to))
        }
      }
    }
  } by {
    prove entrances.has(from) and exits.has(to)
    route_size(survey, passages, other.cells, from, to)
    two_cells_are_farthest(survey, first.goal, second.goal, to, from)
  }

  solution
}

// Returns the lowest of the cells that have the greatest distance.
fn farthest_of(cells: [Cell], distances: [Int]) -> Cell {
  require not cells.is_empty()
  claim cells.has(result) and 0 <= result < distances.size
  claim every cell in cells {
    0 <= cell < distances.size and (-distances[result], result) <= (-distances[cell], cell)
  }

  var farthest = cells[0]
  for cell in cells {
    if (-distances[cell], cell) < (-distances[farthest], farthest) { farthest = cell }
  }

  farthest
}

// Returns the solution that takes an earlier one's place once loops have been added. Doors stay
// where they are. So do other ends, unless a cell is now farther from one of them than the other
// is.
pub fn solve_again(earlier: Solution, doors: Doors, passages: Passages) -> Solution {
  proved require doors.are_given() or is_far_apart(earlier, passages)
  claim solves(result, passages)
  claim if doors.are_given() {
    result.entrance == earlier.entrance and result.exit == earlier.exit
  } else {
    is_far_apart(result, passages)
  }

  claim if are_mutually_farthest(passages, earlier.entrance, earlier.exit) {
    result.entrance == earlier.entrance and result.exit == earlier.exit
  }

  survey = Survey.of(passages, earlier.exit)
  if doors.are_given() { return solve(passages, survey, earlier.entrance) }

  prove every cell in 0..passages.exits.size { survey.distances[cell] >= 0 } by {
    is_surveyed(passages, survey, cell, earlier.route.size - 1)
  }

  if not ends_can_stay(passages, survey, earlier.entrance) { return suggest(passages, survey) }

  proof depth_limits_distances(survey, passages, survey.distances[earlier.entrance])
  solve(passages, survey, earlier.entrance)
}

// Whether no cell is farther from the entrance, or from the survey's goal, than those two are from
// each other.
fn ends_can_stay(passages: Passages, to_exit: Survey, entrance: Cell) -> Bool {
  proved require to_exit.describes(passages), to_exit.reaches_all()
  require passages.has_cell(entrance)
  claim if result {
    every distance in to_exit.distances { distance <= to_exit.distances[entrance] }
  }

  claim if are_mutually_farthest(passages, entrance, to_exit.goal) { result }

  proof measures_walks(to_exit, passages)
  prove is_within(passages, entrance, to_exit.goal, to_exit.distances[entrance])
  if not to_exit.has_none_beyond(entrance) { return false }

  to_entrance = Survey.of(passages, entrance)
  proof second_survey_reaches_all(to_exit, to_entrance, passages)
  proof measures_walks(to_entrance, passages)
  proof is_within_depths(
    to_entrance,
    passages,
    entrance,
    to_exit.goal,
    to_entrance.distances[to_exit.goal],
  )
  to_entrance.has_none_beyond(to_exit.goal)
}

// If more passages give no new way that's as short, solving the maze again gives the same route.
pub proof fn route_stays(earlier: Solution, later: Solution, before: Passages, after: Passages) {
  require solves(earlier, before), solves(later, after)
  require earlier.entrance == later.entrance, earlier.exit == later.exit
  require after.includes(before), has_no_new_way(earlier, before, after)
  claim later.route == earlier.route

  (first, second) = (Trail { cells: earlier.route }, Trail { cells: later.route })
  prove is_route(after, first.cells, earlier.entrance, earlier.exit)
  same_cells(first.cells, second.cells, first.cells.size)
}

proof fn same_cells(cells: [Int], others: [Int], size: Int) {
  require is_no_higher(cells, others), is_no_higher(others, cells), 0 <= size <= cells.size
  claim every at in 0..size { cells[at] == others[at] }
  decreases size

  if size > 0 { same_cells(cells, others, size - 1) }
}

// The same passages and ends give the same solution, in whatever order the passages were opened.
pub proof fn solution_is_unique(one: Solution, other: Solution, first: Passages, second: Passages) {
  require solves(one, first), solves(other, second)
  require one.entrance == other.entrance, one.exit == other.exit
  require first.includes(second), second.includes(first)
  claim one == other

  route_stays(one, other, first, second)
  prove every at in 0..one.route.size { one.wrong_turns[at] == other.wrong_turns[at] } by {
    count_same(
      range_list(0, first.exits.size),
      to => is_wrong_turn(first, one.route, at, to),
      to => is_wrong_turn(second, other.route, at, to),
    )
  }
}

// More passages put no cell farther from another.
pub proof fn still_far_apart(solution: Solution, before: Passages, after: Passages) {
  require is_far_apart(solution, before), after.includes(before)
  claim is_far_apart(solution, after)
}

fn count_wrong_turns(passages: Passages, survey: Survey, route: [Cell]) -> List<Int> {
  proved require survey.describes(passages), route.size >= 1
  proved require every at, cell in route {
    passages.has_cell(cell) and survey.distances[cell] == route.size - 1 - at
  }

  claim are_wrong_turns(result, passages, route)

  proof measures_walks(survey, passages)
  List.filled_by(route.size, at => {
    cell = route[at]
    proof count_exits(passages, cell, to => is_wrong_turn(passages, route, at, to))
    if cell == survey.goal { return 0 }
    passages.exits[cell].count(other => {
      is_way_back = at > 0 and other == route[at - 1]
      not is_way_back and survey.distances[other] >= survey.distances[cell]
    })
  })
}
