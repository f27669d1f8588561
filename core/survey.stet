// The shortest ways from all cells to one of them.

import ./layout { Cell }
import ./passages { Passages }

pub const unreached = -1

// `distances[cell]` is the number of steps from a cell to the goal, or `unreached` if there's no
// way. `next[cell]` is where the first of those steps leads.
pub type Survey {
  pub readonly goal: Cell,
  pub readonly distances: List<Int>,
  pub readonly next: List<Cell>,
}

// Searches breadth first.
pub fn Survey.of(passages: Passages, goal: Cell) -> Survey {
  require passages.has_cell(goal)

  var distances = List.filled(passages.exits.size, unreached)
  var next = List.filled(passages.exits.size, goal)
  var frontier: List<Cell> = [goal], beyond = List<Cell>(), distance = 0
  distances[goal] = 0
  while not frontier.is_empty() {
    for cell in frontier {
      for other in passages.exits[cell] {
        if distances[other] == unreached {
          distances[other] = distance + 1
          next[other] = cell
          beyond.push(other)
        }
      }
    }

    swap(edit frontier, edit beyond)
    beyond.clear()
    distance += 1
  }

  Survey { goal, distances, next }
}

// Returns the cells from `start` to the goal, including both.
pub fn Survey.route_from(self, start: Cell) -> List<Cell> {
  require 0 <= start < @distances.size, @distances[start] != unreached

  var route: List<Cell> = [start], cell = start
  while cell != @goal {
    cell = @next[cell]
    route.push(cell)
  }

  route
}

// Returns the lowest of the cells that are farthest from the goal.
pub fn Survey.farthest(self) -> Cell {
  var farthest = @goal
  for cell, distance in @distances {
    if distance > @distances[farthest] { farthest = cell }
  }

  farthest
}

pub fn Survey.reaches_all(self) -> Bool { not @distances.has(unreached) }

// Whether the survey's steps use every passage. One that they didn't need would close a loop.
pub fn Survey.uses_all(self, passages: Passages) -> Bool {
  every cell, exits in passages.exits {
    exits.all(other => @next[cell] == other or @next[other] == cell)
  }
}
