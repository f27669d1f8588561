// The way between two cells of a maze, and how hard it is to find.

import ./counting { count_exits }
import ./distances { measures_walks }
import ./layout { Cell }
import ./passages { Passages }
import ./routes {
  Trail, is_lowest_route, is_no_higher, is_route, is_shortest_route, is_walk, is_within,
}
import ./survey { Survey, no_shorter_walk }

pub data Solution {
  entrance: Cell,
  exit: Cell,
  // The cells from the entrance to the exit, including both.
  route: List<Cell>,
  // For each cell of the route, how many of its passages lead no nearer to the exit. The one that
  // you came in by isn't counted, and there are none at the exit, since you've finished.
  wrong_turns: List<Int>,
}

pub fn Solution.steps(self) -> Int { @route.size - 1 }

// Returns the number of wrong turns along the whole route.
pub fn Solution.difficulty(self) -> Int { @wrong_turns.sum() }

// Whether the route is the lowest of the shortest ones, and the wrong turns are those along it.
pub spec fn solves(solution: Solution, passages: Passages) -> Bool {
  is_shortest_route(passages, solution.route, solution.entrance, solution.exit)
    and is_lowest_route(passages, solution.route, solution.entrance, solution.exit)
    and are_wrong_turns(solution.wrong_turns, passages, solution.route)
}

spec fn are_wrong_turns(counts: [Int], passages: Passages, route: [Int]) -> Bool {
  counts.size == route.size and every at, count in counts {
    count == range_list(0, passages.exits.size).count(to => is_wrong_turn(passages, route, at, to))
  }
}

// Whether a step from `route[at]` to another cell is possible, but neither goes back nor leaves the
// exit as near as the route's own step does.
pub spec fn is_wrong_turn(passages: Passages, route: [Int], at: Int, to: Int) -> Bool {
  0 <= at < route.size - 1
    and passages.joins(route[at], to)
    and (at == 0 or to != route[at - 1])
    and not is_within(passages, to, route[route.size - 1], route.size - 2 - at)
}

// Returns a shortest way from `entrance` to the survey's goal.
pub fn solve(passages: Passages, survey: Survey, entrance: Cell) -> Solution {
  proved require survey.describes(passages)
  claim result.entrance == entrance and result.exit == survey.goal and solves(result, passages)
  claim result.route.size == survey.distances[entrance] + 1

  route = survey.route_from(entrance)
  prove every other: Trail {
    if is_walk(passages, other.cells, entrance, survey.goal) { route.size <= other.cells.size }
  } by {
    no_shorter_walk(passages, survey, other.cells, entrance)
  }

  prove every other: Trail {
    if is_route(passages, other.cells, entrance, survey.goal) and other.cells.size == route.size {
      is_no_higher(route, other.cells)
    }
  } by {
    prove every at in 0..route.size { survey.distances[other.cells[at]] < route.size - at } by {
      no_shorter_walk(passages, survey, other.cells[at..], other.cells[at])
    }
  }

  wrong_turns = count_wrong_turns(passages, survey, route)
  Solution { entrance, exit: survey.goal, route, wrong_turns }
}

fn count_wrong_turns(passages: Passages, survey: Survey, route: [Cell]) -> List<Int> {
  proved require survey.describes(passages), route.size >= 1
  proved require every at, cell in route {
    passages.has_cell(cell) and survey.distances[cell] == route.size - 1 - at
  }

  claim are_wrong_turns(result, passages, route)

  proof measures_walks(survey, passages)
  List.filled_by(route.size, at => {
    cell = route[at]
    proof count_exits(passages, cell, to => is_wrong_turn(passages, route, at, to))
    if cell == survey.goal { return 0 }
    passages.exits[cell].count(other => {
      is_way_back = at > 0 and other == route[at - 1]
      not is_way_back and survey.distances[other] >= survey.distances[cell]
    })
  })
}
