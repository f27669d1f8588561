// Proofs about passages that form a tree. None of this is compiled. "Up" and "deeper" mean what
// they do in distances.stet.

import ./distances { is_reached, steps_apart, tree_route, tree_route_is_route, tree_route_size }
import ./passages { Passages }
import ./routes { Trail, has_one_route, is_longest, is_perfect, is_route }
import ./survey { Survey, no_shorter_walk }

// Whether the passages are just those of the survey's tree.
pub spec fn is_tree(survey: Survey, passages: Passages) -> Bool {
  survey.describes(passages)
    and (every distance in survey.distances { distance >= 0 })
    and every cell, exits in passages.exits {
      every other in exits { survey.next[cell] == other or survey.next[other] == cell }
    }
}

// A route that has stepped down can't step up, since that would take it back where it was. So if
// its first step is down, so is its last, and if its last step is up, so was its first.
proof fn rises_then_falls(survey: Survey, passages: Passages, cells: [Int], from: Int, to: Int) {
  require is_tree(survey, passages), is_route(passages, cells, from, to), cells.size >= 2
  claim cells[1] == survey.next[from]
    or (cells[cells.size - 2] == survey.next[to] and survey.distances[from] < survey.distances[to])
  claim cells[cells.size - 2] == survey.next[to] or survey.distances[from] > survey.distances[to]
  decreases cells.size

  // The first step is either up or down.
  prove survey.next[from] == cells[1] or survey.next[cells[1]] == from

  if cells.size > 2 { rises_then_falls(survey, passages, cells[1..], cells[1], to) }
}

proof fn only_route(survey: Survey, passages: Passages, cells: [Int], from: Int, to: Int) {
  require is_tree(survey, passages), is_route(passages, cells, from, to)
  claim cells == tree_route(survey, from, to)
  decreases cells.size

  if cells.size >= 2 {
    rises_then_falls(survey, passages, cells, from, to)
    if survey.distances[from] >= survey.distances[to] {
      only_route(survey, passages, cells[1..], survey.next[from], to)
    } else {
      only_route(survey, passages, cells[..cells.size - 1], from, survey.next[to])
    }
  }
}

proof fn one_route(survey: Survey, passages: Passages, from: Int, to: Int) {
  require is_tree(survey, passages), is_reached(survey, from), is_reached(survey, to)
  claim has_one_route(passages, from, to)

  route = Trail { cells: tree_route(survey, from, to) }
  tree_route_is_route(survey, passages, from, to)
  prove every other: Trail {
    if is_route(passages, other.cells, from, to) { other.cells == route.cells }
  } by {
    only_route(survey, passages, other.cells, from, to)
  }
}

pub proof fn tree_is_perfect(survey: Survey, passages: Passages) {
  require is_tree(survey, passages)
  claim is_perfect(passages)

  prove every from in 0..passages.exits.size {
    every to in 0..passages.exits.size { has_one_route(passages, from, to) }
  } by {
    one_route(survey, passages, from, to)
  }
}

// One of any two cells is at least as far from a cell that's no less deep as it is from the other.
// To see that, step `deep` up, along with whichever of the two are as deep as it is.
proof fn deep_cell_is_far(survey: Survey, deep: Int, a: Int, b: Int) {
  require is_reached(survey, deep), is_reached(survey, a), is_reached(survey, b)
  require survey.distances[deep] >= max(survey.distances[a], survey.distances[b])
  claim steps_apart(survey, a, b) <= max(steps_apart(survey, a, deep), steps_apart(survey, b, deep))
  decreases survey.distances[deep]

  if a != deep and b != deep and a != b {
    a_up = if survey.distances[a] == survey.distances[deep] { survey.next[a] } else { a }
    b_up = if survey.distances[b] == survey.distances[deep] { survey.next[b] } else { b }
    deep_cell_is_far(survey, survey.next[deep], a_up, b_up)
  }
}

// A second survey of a tree's passages measures the same routes.
proof fn surveys_agree(survey: Survey, second: Survey, passages: Passages, cell: Int) {
  require is_tree(survey, passages), second.describes(passages), is_reached(survey, cell)
  claim second.distances[cell] == steps_apart(survey, cell, second.goal)

  tree_route_is_route(survey, passages, cell, second.goal)
  no_shorter_walk(passages, second, tree_route(survey, cell, second.goal), cell)
  tree_route_is_route(second, passages, cell, second.goal)
  only_route(survey, passages, tree_route(second, cell, second.goal), cell, second.goal)
  tree_route_size(survey, cell, second.goal)
  tree_route_size(second, cell, second.goal)
}

// Survey a tree again, toward its deepest cell. No route is longer than that survey's longest.
pub proof fn second_survey_finds_longest(
  survey: Survey,
  second: Survey,
  passages: Passages,
  longest: [Int],
) {
  require is_tree(survey, passages), second.describes(passages)
  require every distance in survey.distances { distance <= survey.distances[second.goal] }
  require every distance in second.distances { distance < longest.size }
  claim is_longest(passages, longest)

  prove every other: Trail {
    if other.cells.size > 0
        and is_route(passages, other.cells, other.cells[0], other.cells[other.cells.size - 1]) {
      other.cells.size <= longest.size
    }
  } by {
    from = other.cells[0]
    to = other.cells[other.cells.size - 1]
    only_route(survey, passages, other.cells, from, to)
    tree_route_size(survey, from, to)
    deep_cell_is_far(survey, second.goal, from, to)
    surveys_agree(survey, second, passages, from)
    surveys_agree(survey, second, passages, to)
  }
}

// There are three ways to pair off four cells of a tree, and none has more steps in all than both
// of the others do. To see that, step up whichever of the cells are deepest.
proof fn four_cells(survey: Survey, a: Int, b: Int, c: Int, d: Int) {
  require is_reached(survey, a), is_reached(survey, b), is_reached(survey, c), is_reached(survey, d)
  claim steps_apart(survey, a, b) + steps_apart(survey, c, d) <= max(
    steps_apart(survey, a, c) + steps_apart(survey, b, d),
    steps_apart(survey, a, d) + steps_apart(survey, b, c),
  )
  decreases survey.distances[a] + survey.distances[b] + survey.distances[c] + survey.distances[d]

  depth = max(
    max(survey.distances[a], survey.distances[b]),
    max(survey.distances[c], survey.distances[d]),
  )
  if a == c or a == d or b == c or b == d {
    // Another pairing is the same two pairs, perhaps the other way round.
    tree_route_size(survey, a, b)
    tree_route_size(survey, c, d)
  } else {
    (a_up, b_up) = (raised(survey, a, depth), raised(survey, b, depth))
    (c_up, d_up) = (raised(survey, c, depth), raised(survey, d, depth))
    four_cells(survey, a_up, b_up, c_up, d_up)
  }
}

// A cell steps up if it's at this depth.
spec fn raised(survey: Survey, cell: Int, depth: Int) -> Int {
  if is_reached(survey, cell) and survey.distances[cell] == depth {
    survey.next[cell]
  } else {
    cell
  }
}

// Among some cells, `first` is the deepest and `second` is the farthest from it. From anywhere, no
// other is farther than both of those.
pub proof fn two_cells_are_farthest(
  survey: Survey,
  first: Int,
  second: Int,
  other: Int,
  from: Int,
) {
  require is_reached(survey, first), is_reached(survey, second)
  require is_reached(survey, other), is_reached(survey, from)
  require survey.distances[first] >= max(survey.distances[second], survey.distances[other])
  require steps_apart(survey, second, first) >= steps_apart(survey, other, first)
  claim steps_apart(survey, from, other)
    <= max(steps_apart(survey, from, first), steps_apart(survey, from, second))

  deep_cell_is_far(survey, first, other, second)
  four_cells(survey, from, other, first, second)
  tree_route_size(survey, first, second)
}

// Any survey of a tree gives the steps between each cell and its goal, either way round.
pub proof fn measures_tree(survey: Survey, second: Survey, passages: Passages) {
  require is_tree(survey, passages), second.describes(passages)
  claim every cell in 0..passages.exits.size {
    second.distances[cell] == steps_apart(survey, cell, second.goal)
      and second.distances[cell] == steps_apart(survey, second.goal, cell)
  } by {
    surveys_agree(survey, second, passages, cell)
    tree_route_size(survey, cell, second.goal)
  }
}

pub proof fn route_size(survey: Survey, passages: Passages, cells: [Int], from: Int, to: Int) {
  require is_tree(survey, passages), is_route(passages, cells, from, to)
  claim cells.size == steps_apart(survey, from, to) + 1

  only_route(survey, passages, cells, from, to)
  tree_route_size(survey, from, to)
}
