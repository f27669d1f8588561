// Chooses a maze's entrance and exit.

import ./distances { depth_limits_distances, second_survey_reaches_all }
import ./doors { Doors, is_allowed }
import ./layout { Cell }
import ./passages { Passages }
import ./routes { Trail, is_longest, is_route, is_within }
import ./solution { Solution, solve, solves }
import ./survey { Survey }
import ./trees {
  is_tree, measures_tree, route_size, second_survey_finds_longest, two_cells_are_farthest,
}

// Whether every cell leads to the exit, and none is farther from it than the entrance. No two cells
// are then more than twice as far apart as the entrance and exit.
pub spec fn is_far_apart(solution: Solution, passages: Passages) -> Bool {
  steps = solution.route.size - 1
  every from in 0..passages.exits.size {
    is_within(passages, from, solution.exit, steps)
      and every to in 0..passages.exits.size { is_within(passages, from, to, 2 * steps) }
  }
}

// Whether no route between allowed doors is longer than the solution, and none that's as long has a
// lower entrance, or the same entrance and a lower exit.
pub spec fn is_best_pair(solution: Solution, passages: Passages, doors: Doors) -> Bool {
  every entrance in 0..passages.exits.size {
    every exit in 0..passages.exits.size {
      every other: Trail {
        if doors.allow(entrance, exit) and is_route(passages, other.cells, entrance, exit) {
          other.cells.size < solution.route.size
            or (other.cells.size == solution.route.size
              and (solution.entrance, solution.exit) <= (entrance, exit))
        }
      }
    }
  }
}

// Chooses an entrance and an exit, given a survey of the passages toward any cell. Where there are
// no loops, the cell that's farthest from any other is always one end of a longest route.
pub fn suggest(passages: Passages, survey: Survey) -> Solution {
  proved require survey.describes(passages), survey.reaches_all()
  claim solves(result, passages) and is_far_apart(result, passages)
  claim if is_tree(survey, passages) { is_longest(passages, result.route) }

  to_exit = Survey.of(passages, farthest(survey.distances))
  solution = solve(passages, to_exit, farthest(to_exit.distances))
  prove if is_tree(survey, passages) { is_longest(passages, solution.route) } by {
    second_survey_finds_longest(survey, to_exit, passages, solution.route)
  }

  proof second_survey_reaches_all(survey, to_exit, passages)
  proof depth_limits_distances(to_exit, passages, solution.route.size - 1)
  solution
}

// Chooses the allowed entrance and exit that are farthest apart, given a survey of a maze with no
// loops toward any cell. However many doors there are, that only takes four more surveys.
pub fn suggest_among(doors: Doors, passages: Passages, survey: Survey) -> Solution {
  proved require is_tree(survey, passages)
  claim solves(result, passages) and doors.allow(result.entrance, result.exit)
  claim is_best_pair(result, passages, doors)

  // These are the two exits that are farthest apart. From any cell, no exit is farther than both.
  first = Survey.of(passages, farthest(survey.distances, among: doors.exits))
  second = Survey.of(passages, farthest(first.distances, among: doors.exits))
  to_far_exit = List.filled_by(passages.exits.size, cell => {
    max(first.distances[cell], second.distances[cell])
  })

  // Another exit may be just as far from the entrance as those are, and lower.
  entrance = farthest(to_far_exit, among: doors.entrances)
  to_entrance = Survey.of(passages, entrance)
  exit = farthest(to_entrance.distances, among: doors.exits)
  to_exit = Survey.of(passages, exit)
  solution = solve(passages, to_exit, entrance)

  proof measures_tree(survey, first, passages)
  proof measures_tree(survey, second, passages)
  proof measures_tree(survey, to_entrance, passages)
  proof measures_tree(survey, to_exit, passages)

  // The exit is no nearer than those two, and no other pair can do better than they allow.
  prove solution.route.size > to_far_exit[entrance]
  prove every from in 0..passages.exits.size {
    every to in 0..passages.exits.size {
      every other: Trail {
        if doors.allow(from, to) and is_route(passages, other.cells, from, to) {
          other.cells.size < solution.route.size
            or (other.cells.size == solution.route.size and (entrance, exit) <= (from, to))
        }
      }
    }
  } by {
    route_size(survey, passages, other.cells, from, to)
    two_cells_are_farthest(survey, first.goal, second.goal, to, from)
  }

  solution
}

// Returns the lowest of the cells that have the greatest distance. As with doors, a list that's
// left out allows every cell.
fn farthest(distances: [Int], among: List<Cell>? = none) -> Cell {
  claim 0 <= result < distances.size and is_allowed(among, result)
  claim every cell, distance in distances {
    if is_allowed(among, cell) { (-distances[result], result) <= (-distance, cell) }
  }

  found = if among is some(cells) {
    cells.min_by(cell => (-distances[cell], cell))
  } else {
    distances.find_max_by(distance => distance)
  }

  found else panic("no cell is allowed")
}
