// Tells which walls would spoil a solution if they were opened.

import ./layout { Cell }
import ./passages { Passages }
import ./solution { Solution }
import ./survey { Survey }

// Each cell's distance from the solution's two ends, kept up to date as loops are added. A cell
// that's `steps` or more away can't be part of a shortcut, so its distance is held at `steps`,
// which saves updating it.
pub type Shortcuts { steps: Int, to_entrance: List<Int>, to_exit: List<Int> }

pub fn Shortcuts.of(passages: Passages, solution: Solution) -> Shortcuts {
  steps = solution.steps()
  Shortcuts {
    steps,
    to_entrance: distances_to(passages, solution.entrance, steps),
    to_exit: distances_to(passages, solution.exit, steps),
  }
}

fn distances_to(passages: Passages, goal: Cell, most: Int) -> List<Int> {
  Survey.of(passages, goal).distances.map(distance => min(distance, most))
}

// Whether a way through this wall, in either direction, would be as short as the solution or
// shorter.
pub fn Shortcuts.has(self, a: Cell, b: Cell) -> Bool {
  @to_entrance[a] + 1 + @to_exit[b] <= @steps or @to_entrance[b] + 1 + @to_exit[a] <= @steps
}

// Takes account of a passage that has just been opened.
pub fn Shortcuts.update(edit self, passages: Passages, a: Cell, b: Cell) {
  shorten(edit @to_entrance, passages, a, b)
  shorten(edit @to_exit, passages, a, b)
}

// Searches breadth first from a new passage, through just the cells that it brings nearer.
fn shorten(edit distances: List<Int>, passages: Passages, a: Cell, b: Cell) {
  (near, far) = if distances[a] <= distances[b] { (a, b) } else { (b, a) }
  if distances[far] <= distances[near] + 1 { return }

  distances[far] = distances[near] + 1
  var queue: List<Cell> = [far], at = 0
  while at < queue.size {
    cell = queue[at]
    for other in passages.exits[cell] {
      if distances[other] > distances[cell] + 1 {
        distances[other] = distances[cell] + 1
        queue.push(other)
      }
    }

    at += 1
  }
}
