// Finds the slips in an author's lists: cells that don't exist, pairs that don't touch, and borders
// that are both a wall and a passage.

import ./doors { Doors }
import ./layout { Cell, Layout, Pair, lists, mentions }
import ./reasons { names_slips }
import ./refusals { Refusal }
import ./tidying { cells_of, distinct }

// Fails unless every cell exists, every pair touches, and none is both a wall and a passage. The
// walls and the passages have to have been tidied.
pub fn refuse_slips(layout: Layout, walls: [Pair], passages: [Pair], doors: Doors) fails Refusal {
  proved require (every (a, b) in walls { a <= b }), every (a, b) in passages { a <= b }
  claim if fails refusal { names_slips(refusal, layout, walls, passages, doors) }
  claim if succeeds {
    every a: Cell {
      every b: Cell {
        not (lists(walls, a, b) and lists(passages, a, b))
          and if lists(walls, a, b) or lists(passages, a, b) { lists(layout.borders, a, b) }
      }
    }
  }

  claim if succeeds {
    every cell: Cell {
      if doors.mentions(cell) { layout.has(cell) }
    }
  }

  unknown = find_unknown(layout, walls, passages, doors)
  if not unknown.is_empty() { fail :unknown_cells(unknown) }

  apart = find_apart(layout, walls, passages)
  if not apart.is_empty() { fail :not_touching(apart) }

  both = find_both(walls, passages)
  if not both.is_empty() { fail :wall_and_passage(both) }
}

fn find_unknown(layout: Layout, walls: [Pair], passages: [Pair], doors: Doors) -> List<Cell> {
  claim every cell: Cell {
    result.has(cell)
      == ((mentions(walls, cell) or mentions(passages, cell) or doors.mentions(cell))
        and not layout.has(cell))
  }

  unknown_among(layout, cells_of(walls) + cells_of(passages) + doors.listed())
}

// Returns the cells that the layout doesn't have, once each and in ascending order.
pub fn unknown_among(layout: Layout, cells: [Cell]) -> List<Cell> {
  claim every cell: Cell {
    result.has(cell) == (cells.has(cell) and not layout.has(cell))
  }

  distinct(cells.filter(cell => not layout.has(cell)))
}

fn find_apart(layout: Layout, walls: [Pair], passages: [Pair]) -> List<Pair> {
  claim every a: Cell {
    every b: Cell {
      lists(result, a, b)
        == ((lists(walls, a, b) or lists(passages, a, b)) and not lists(layout.borders, a, b))
    }
  }

  distinct((walls + passages).filter(((a, b)) => not layout.touches(a, b)))
}

fn find_both(walls: [Pair], passages: [Pair]) -> List<Pair> {
  proved require (every (a, b) in walls { a <= b }), every (a, b) in passages { a <= b }
  claim every a: Cell {
    every b: Cell {
      lists(result, a, b) == (lists(walls, a, b) and lists(passages, a, b))
    }
  }

  wall_set = Set.of(walls)
  passages.filter(passage => wall_set.has(passage))
}
