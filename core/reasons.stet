// What it means for a refusal to name the cells responsible. None of this is compiled.

import ./doors { Doors }
import ./fixed { Fixed }
import ./layout { Cell, Layout, Pair, lists, mentions }
import ./refusals { CutOff, Refusal }
import ./routes { Trail }

// Whether what a refusal says is true of the request. It names at least one case, and apart from a
// loop, it names all the cases of its kind and nothing else.
pub spec fn explains(refusal: Refusal, layout: Layout, fixed: Fixed, doors: Doors) -> Bool {
  match refusal {
    :unknown_cells(cells) => cells.size > 0 and every cell: Cell {
      cells.has(cell)
        == ((mentions(fixed.walls, cell) or mentions(fixed.passages, cell) or doors.mentions(cell))
          and not 0 <= cell < layout.cell_count)
    }
    :not_touching(pairs) => pairs.size > 0 and every a: Cell {
      every b: Cell {
        lists(pairs, a, b)
          == ((lists(fixed.walls, a, b) or lists(fixed.passages, a, b))
            and not lists(layout.borders, a, b))
      }
    }
    :wall_and_passage(pairs) => pairs.size > 0 and every a: Cell {
      every b: Cell {
        lists(pairs, a, b) == (lists(fixed.walls, a, b) and lists(fixed.passages, a, b))
      }
    }
    :passage_loop(cells) => is_loop(fixed.passages, cells)
    :cut_off(cut_off) => is_cut_off(layout, fixed, cut_off)
    :no_entrance => doors.entrances is some(cells) and cells.size == 0
    :no_exit => doors.exits is some(cells) and cells.size == 0
  }
}

// The same for a maze that was saved. It may have loops, and only its own passages join its cells.
pub spec fn explains_saved(refusal: Refusal, layout: Layout, saved: Fixed, doors: Doors) -> Bool {
  match refusal {
    :unknown_cells(_) | :not_touching(_) | :wall_and_passage(_) =>
      explains(refusal, layout, saved, doors)
    :cut_off(cut_off) => any shut: Fixed {
      shuts_all_but(shut, layout, saved.passages) and is_cut_off(layout, shut, cut_off)
    }
    :passage_loop(_) | :no_entrance | :no_exit => false
  }
}

pub spec fn shuts_all_but(fixed: Fixed, layout: Layout, passages: [Pair]) -> Bool {
  every a: Cell {
    every b: Cell {
      lists(fixed.walls, a, b) == (lists(layout.borders, a, b) and not lists(passages, a, b))
    }
  }
}

// Whether these pairs lead round three or more different cells, and back to the first.
pub spec fn is_loop(pairs: [Pair], cells: [Int]) -> Bool {
  cells.size >= 3
    and lists(pairs, cells[0], cells[cells.size - 1])
    and (every at in 1..cells.size { lists(pairs, cells[at - 1], cells[at]) })
    and every at in 0..cells.size {
      every earlier in 0..at { cells[earlier] != cells[at] }
    }
}

// Whether the cells are just those that are parted from the largest part, and the walls are just
// the fixed ones between cells that are parted.
pub spec fn is_cut_off(layout: Layout, fixed: Fixed, cut_off: CutOff) -> Bool {
  cut_off.cells.size > 0
    and (any main in 0..layout.cell_count {
      is_in_largest_part(layout, fixed, main) and is_all_but(layout, fixed, cut_off.cells, main)
    })
    and every a: Cell {
      every b: Cell {
        lists(cut_off.walls, a, b) == (lists(fixed.walls, a, b) and are_parted(layout, fixed, a, b))
      }
    }
}

pub spec fn is_in_largest_part(layout: Layout, fixed: Fixed, main: Int) -> Bool {
  every cell in 0..layout.cell_count {
    part_size(layout, fixed, cell) <= part_size(layout, fixed, main)
  }
}

pub spec fn part_size(layout: Layout, fixed: Fixed, cell: Int) -> Int {
  range_list(0, layout.cell_count).count(other => not are_parted(layout, fixed, cell, other))
}

// Whether these are all of the layout's cells but those in the same part as `main`.
pub spec fn is_all_but(layout: Layout, fixed: Fixed, cells: [Int], main: Int) -> Bool {
  every cell: Cell {
    cells.has(cell) == (0 <= cell < layout.cell_count and are_parted(layout, fixed, main, cell))
  }
}

// Whether just one of two cells is in some group that no passage may lead out of.
pub spec fn are_parted(layout: Layout, fixed: Fixed, a: Int, b: Int) -> Bool {
  any group: Trail {
    is_sealed(layout, fixed, group.cells) and group.cells.has(a) != group.cells.has(b)
  }
}

// Whether each border between these cells and the others is a fixed wall.
pub spec fn is_sealed(layout: Layout, fixed: Fixed, cells: [Int]) -> Bool {
  every (a, b) in layout.borders { cells.has(a) == cells.has(b) or lists(fixed.walls, a, b) }
}
