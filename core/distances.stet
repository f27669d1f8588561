// Proofs about what a survey measures in any maze, with or without loops. None of this is compiled.
//
// A survey's own steps form a tree, with its goal at the root, even if the passages don't. "Up" is
// toward the goal, and a cell is "deeper" than another if it's farther from the goal.

import ./passages { Passages }
import ./routes { Trail, is_route, is_walk, is_within }
import ./survey { Survey, no_shorter_walk }

pub spec fn is_reached(survey: Survey, cell: Int) -> Bool {
  0 <= cell < survey.distances.size and survey.distances[cell] >= 0
}

// The route between two cells along the tree: the deeper end steps up, until the two meet.
pub spec fn tree_route(survey: Survey, from: Int, to: Int) -> [Int] {
  decreases (survey.distances.get(from) else 0) + (survey.distances.get(to) else 0)

  if from == to or not is_reached(survey, from) or not is_reached(survey, to) { return [from] }
  if survey.distances[from] >= survey.distances[to] {
    [from] + tree_route(survey, survey.next[from], to)
  } else {
    tree_route(survey, from, survey.next[to]) + [to]
  }
}

// It never repeats a cell, because all that lies between its ends is less deep than one of them.
pub proof fn tree_route_is_route(survey: Survey, passages: Passages, from: Int, to: Int) {
  require survey.describes(passages), is_reached(survey, from), is_reached(survey, to)
  claim is_route(passages, tree_route(survey, from, to), from, to)
  claim every cell in tree_route(survey, from, to) {
    cell == from
      or cell == to
      or (survey.distances.get(cell) else 0) < max(survey.distances[from], survey.distances[to])
  }

  decreases survey.distances[from] + survey.distances[to]

  if from != to {
    if survey.distances[from] >= survey.distances[to] {
      tree_route_is_route(survey, passages, survey.next[from], to)
    } else {
      tree_route_is_route(survey, passages, from, survey.next[to])
    }
  }
}

// The number of steps in `tree_route`. Ends that are equally deep step up together here, so that
// neither end is special.
pub spec fn steps_apart(survey: Survey, a: Int, b: Int) -> Int {
  claim result >= 0
  decreases (survey.distances.get(a) else 0) + (survey.distances.get(b) else 0)

  if a == b or not is_reached(survey, a) or not is_reached(survey, b) { return 0 }
  if survey.distances[a] > survey.distances[b] { return 1 + steps_apart(survey, survey.next[a], b) }
  if survey.distances[a] < survey.distances[b] { return 1 + steps_apart(survey, a, survey.next[b]) }
  2 + steps_apart(survey, survey.next[a], survey.next[b])
}

pub proof fn tree_route_size(survey: Survey, from: Int, to: Int) {
  require is_reached(survey, from), is_reached(survey, to)
  claim tree_route(survey, from, to).size == steps_apart(survey, from, to) + 1
  claim steps_apart(survey, from, to) == steps_apart(survey, to, from)
  claim steps_apart(survey, from, to) <= survey.distances[from] + survey.distances[to]
  claim if to == survey.goal { steps_apart(survey, from, to) == survey.distances[from] }
  decreases survey.distances[from] + survey.distances[to]

  if from != to {
    if survey.distances[from] >= survey.distances[to] {
      tree_route_size(survey, survey.next[from], to)
    } else {
      tree_route_size(survey, from, survey.next[to])
    }
  }
}

// A survey's distances are the fewest steps that any walk to its goal can take.
pub proof fn measures_walks(survey: Survey, passages: Passages) {
  require survey.describes(passages)
  claim every cell in 0..passages.exits.size {
    every steps: Int {
      is_within(passages, cell, survey.goal, steps) == (0 <= survey.distances[cell] <= steps)
    }
  } by {
    if 0 <= survey.distances[cell] <= steps {
      is_within_depths(survey, passages, cell, survey.goal, steps)
    }

    prove every walk: Trail {
      if is_walk(passages, walk.cells, cell, survey.goal) {
        0 <= survey.distances[cell] < walk.cells.size
      }
    } by {
      no_shorter_walk(passages, survey, walk.cells, cell)
    }
  }
}

// If one survey reaches every cell, so does any other of the same passages.
pub proof fn second_survey_reaches_all(survey: Survey, second: Survey, passages: Passages) {
  require survey.describes(passages), second.describes(passages)
  require every distance in survey.distances { distance >= 0 }
  claim every distance in second.distances { distance >= 0 }

  prove every cell in 0..passages.exits.size { second.distances[cell] >= 0 } by {
    tree_route_is_route(survey, passages, cell, second.goal)
    no_shorter_walk(passages, second, tree_route(survey, cell, second.goal), cell)
  }
}

// The way between two cells along the tree is no longer than the way through the goal.
pub proof fn is_within_depths(survey: Survey, passages: Passages, from: Int, to: Int, steps: Int) {
  require survey.describes(passages), is_reached(survey, from), is_reached(survey, to)
  require survey.distances[from] + survey.distances[to] <= steps
  claim is_within(passages, from, to, steps)

  tree_route_is_route(survey, passages, from, to)
  tree_route_size(survey, from, to)
}

// If no cell is deeper than `depth`, no two cells are more than twice that far apart.
pub proof fn depth_limits_distances(survey: Survey, passages: Passages, depth: Int) {
  require survey.describes(passages), every distance in survey.distances { 0 <= distance <= depth }
  claim every from in 0..passages.exits.size { is_within(passages, from, survey.goal, depth) } by {
    is_within_depths(survey, passages, from, survey.goal, depth)
  }

  claim every from in 0..passages.exits.size {
    every to in 0..passages.exits.size { is_within(passages, from, to, 2 * depth) }
  } by {
    // At worst, the way goes up to the goal and down again.
    is_within_depths(survey, passages, from, to, 2 * depth)
  }
}
