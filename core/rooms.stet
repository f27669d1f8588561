// Opens a room, by opening the walls between its cells.

import ./counting { count_open, opening_adds_one }
import ./fixed { Fixed }
import ./layout { Cell, Layout, Pair, is_ascending, lists }
import ./passages { Passages }

// Opens each wall that's between two of the cells and isn't fixed, and returns those walls in
// ascending order.
pub fn open_walls_among(
  edit passages: Passages,
  layout: Layout,
  fixed: Fixed,
  cells: [Cell],
) -> List<Pair> {
  claim passages.exits.size == old passages.exits.size
  claim count_open(layout, passages) == count_open(layout, old passages) + result.size
  claim if result.is_empty() { passages == old passages }
  claim is_ascending(result) and every (a, b) in result { a < b }
  claim every a: Cell {
    every b: Cell {
      lists(result, a, b)
        == (cells.has(a)
          and cells.has(b)
          and fixed.allows(layout, a, b)
          and not (old passages).joins(a, b))
    }
  }

  claim every a: Cell {
    every b: Cell {
      passages.joins(a, b) == ((old passages).joins(a, b) or lists(result, a, b))
    }
  }

  room = Set.of(cells)
  walls = fixed.openable(layout)
    .filter(((a, b)) => room.has(a) and room.has(b) and not passages.is_open(a, b))

  for at, (a, b) in walls {
    // The walls so far are the new passages, and each has added one to the count.
    invariant count_open(layout, passages) == count_open(layout, old passages) + at
    invariant every x: Cell {
      every y: Cell {
        passages.joins(x, y) == ((old passages).joins(x, y) or lists(walls[..at], x, y))
      }
    }

    spec before = passages
    passages.open(a, b)
    proof opening_adds_one(layout, before, passages, a, b)
  }

  walls
}
