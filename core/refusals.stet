// The reasons to refuse a request, a room or a saved maze, and their messages.

import ./layout { Cell, Pair, mentions }
import ./tidying { cells_of, distinct }

// Why no maze can meet a request. If there are several reasons, this is the first that's listed
// here. Apart from a loop, each list is in ascending order and has no repeats.
pub type Refusal =
  // A wall, a passage, a list of doors or a room names these cells, which the layout doesn't have.
  | unknown_cells(List<Cell>)
  // A wall or a passage is fixed between these cells, which don't touch.
  | not_touching(List<Pair>)
  // These borders are fixed both ways.
  | wall_and_passage(List<Pair>)
  // Fixed passages lead from each of these cells to the next, and from the last back to the first.
  | passage_loop(List<Cell>)
  | cut_off(CutOff)
  // The list of entrances is empty.
  | no_entrance
  // The list of exits is empty.
  | no_exit

// The layout falls into parts that no passage can join. `cells` is all but the largest part, and
// `walls` has the fixed walls between parts, which is none if the parts don't touch at all. In a
// maze that's being restored, every border that isn't a passage counts as one of those walls.
pub data CutOff { cells: List<Cell>, walls: List<Pair> }

// Returns the cells that are responsible, in ascending order.
pub fn Refusal.cells(self) -> List<Cell> {
  claim every cell: Cell {
    result.has(cell) == match self {
      :unknown_cells(cells) | :passage_loop(cells) => cells.has(cell)
      :not_touching(pairs) | :wall_and_passage(pairs) => mentions(pairs, cell)
      :cut_off(cut_off) => cut_off.cells.has(cell)
      :no_entrance | :no_exit => false
    }
  }

  match self {
    :unknown_cells(cells) | :passage_loop(cells) => distinct(cells)
    :not_touching(pairs) | :wall_and_passage(pairs) => distinct(cells_of(pairs))
    :cut_off(cut_off) => cut_off.cells
    :no_entrance | :no_exit => []
  }
}

pub Refusal is Shown {
  fn text(self) -> Text {
    match self {
      :unknown_cells(cells) => "the layout doesn't have these cells: {listed(cells)}"
      :not_touching(pairs) => "these cells don't touch: {listed(pairs)}"
      :wall_and_passage(pairs) => "these are fixed as both wall and passage: {listed(pairs)}"
      :passage_loop(cells) => "fixed passages form a loop through these cells: {listed(cells)}"
      :cut_off(cut_off) => "these cells are cut off from the rest: {listed(cut_off.cells)}"
      :no_entrance => "no cell is allowed as the entrance"
      :no_exit => "no cell is allowed as the exit"
    }
  }
}

// Half of a large maze may be cut off, and a message shouldn't list it all.
const most_listed = 12

fn listed<T: Shown>(items: [T]) -> Text {
  first = items.first_items(most_listed).map(item => "{item}").join(", ")
  if items.size > most_listed { "{first} and {items.size - most_listed} more" } else { first }
}
