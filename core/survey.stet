// The shortest ways from all cells to one of them.

import ./layout { Cell }
import ./passages { Passages }
import ./routes { is_walk }

pub const unreached = -1

// `distances[cell]` is the number of steps from a cell to the goal, or `unreached` if there's no
// way. `next[cell]` is the lowest of its neighbors that are a step nearer.
pub type Survey {
  pub readonly goal: Cell,
  pub readonly distances: List<Int>,
  pub readonly next: List<Cell>,
}
  claim leads_to_goal(@goal, @distances, @next)

// Whether the goal is at distance 0, and every other reached cell's step gets one nearer.
pub spec fn leads_to_goal(goal: Cell, distances: [Int], next: [Cell]) -> Bool {
  next.size == distances.size
    and 0 <= goal < distances.size
    and distances[goal] == 0
    and next[goal] == goal
    and every cell, distance in distances {
      cell == goal
        or distance == unreached
        or (distance > 0
          and 0 <= next[cell] < distances.size
          and distances[next[cell]] == distance - 1)
    }
}

// Whether each step is through one of these passages, and no passage is a shortcut, or a way that's
// as short by a lower cell.
pub spec fn Survey.describes(self, passages: Passages) -> Bool {
  @distances.size == passages.exits.size and every cell, distance in @distances {
    (if distance > 0 { passages.joins(cell, @next[cell]) })
      and if distance != unreached { is_explored(passages, @distances, @next, cell) }
  }
}

// Whether all of a cell's neighbors have been reached, and none would do better to step to it.
spec fn is_explored(passages: Passages, distances: [Int], next: [Cell], cell: Int) -> Bool {
  0 <= cell < passages.exits.size
    and distances.size == passages.exits.size
    and next.size == passages.exits.size
    and every other in passages.exits[cell] {
      distances[other] >= 0 and (distances[other], next[other]) <= (distances[cell] + 1, cell)
    }
}

// Searches breadth first.
pub fn Survey.of(passages: Passages, goal: Cell) -> Survey {
  require passages.has_cell(goal)
  claim result.goal == goal and result.describes(passages)

  var distances = List.filled(passages.exits.size, unreached)
  var next = List.filled(passages.exits.size, goal)
  var frontier: List<Cell> = [goal], beyond = List<Cell>(), distance = 0
  distances[goal] = 0
  while not frontier.is_empty() {
    for at, cell in frontier {
      // `frontier` is the cells at this distance, and `beyond` is those found one step farther.
      invariant every c in frontier { 0 <= c < distances.size and distances[c] == distance }
      invariant every c, d in distances {
        d <= distance + 1
          and (if d == distance { frontier.has(c) })
          and if d == distance + 1 { beyond.has(c) }
      }

      invariant every c, d in distances {
        if d > 0 { passages.joins(c, next[c]) }
      }

      // All nearer cells have been explored, and so has the frontier up to here.
      invariant every c, d in distances {
        if 0 <= d < distance { is_explored(passages, distances, next, c) }
      }

      invariant every i in 0..at { is_explored(passages, distances, next, frontier[i]) }

      for exit, other in passages.exits[cell] {
        invariant leads_to_goal(goal, distances, next) and distances.size == passages.exits.size

        invariant every neighbor in passages.exits[cell][..exit] {
          distances[neighbor] >= 0 and (distances[neighbor], next[neighbor]) <= (distance + 1, cell)
        }

        if distances[other] == unreached {
          distances[other] = distance + 1
          next[other] = cell
          beyond.push(other)
        } else if distances[other] == distance + 1 {
          next[other] = min(next[other], cell)
        }
      }
    }

    swap(edit frontier, edit beyond)
    beyond.clear()
    distance += 1
  }

  Survey { goal, distances, next }
}

// Returns the cells from `start` to the goal, including both.
pub fn Survey.route_from(self, start: Cell) -> List<Cell> {
  require 0 <= start < @distances.size, @distances[start] != unreached
  claim result.size == @distances[start] + 1 and result[0] == start
  claim every at, cell in result {
    0 <= cell < @distances.size and @distances[cell] == @distances[start] - at
  }

  claim every at in 1..result.size { result[at] == @next[result[at - 1]] }

  var route: List<Cell> = [start], cell = start
  while cell != @goal {
    invariant route.size >= 1
      and route[0] == start
      and route[route.size - 1] == cell
      and @distances[cell] >= 0

    cell = @next[cell]
    route.push(cell)
  }

  route
}

pub fn Survey.has_none_beyond(self, cell: Cell) -> Bool {
  @distances.all(distance => distance <= @distances[cell])
}

pub fn Survey.reaches_all(self) -> Bool { not @distances.has(unreached) }

// Whether the survey's steps use every passage. One that they didn't need would close a loop.
pub fn Survey.uses_all(self, passages: Passages) -> Bool {
  every cell, exits in passages.exits {
    exits.all(other => @next[cell] == other or @next[other] == cell)
  }
}

// No walk to the goal is shorter than the survey's.
pub proof fn no_shorter_walk(passages: Passages, survey: Survey, cells: [Int], from: Int) {
  require survey.describes(passages), is_walk(passages, cells, from, survey.goal)
  claim 0 <= survey.distances[from] < cells.size
  decreases cells.size

  if cells.size > 1 { no_shorter_walk(passages, survey, cells[1..], cells[1]) }
}
