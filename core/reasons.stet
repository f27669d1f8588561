// What it means for a refusal to name the cells responsible. None of this is compiled.

import ./doors { Doors }
import ./fixed { Fixed }
import ./layout { Cell, Layout, Pair, lists, mentions }
import ./passages { has_no_repeats }
import ./refusals { CutOff, Refusal }
import ./routes { Trail }

// Whether what a refusal says is true of the request. It names at least one case, and apart from a
// loop, it names all the cases of its kind and nothing else.
pub spec fn explains(refusal: Refusal, layout: Layout, fixed: Fixed, doors: Doors) -> Bool {
  match refusal {
    :unknown_cells(_) | :not_touching(_) | :wall_and_passage(_) =>
      names_slips(refusal, layout, fixed.walls, fixed.passages, doors)
    :passage_loop(cells) => is_loop(fixed.passages, cells)
    :cut_off(cut_off) => is_cut_off(layout, fixed.walls, cut_off)
    :no_entrance => doors.entrances is some(cells) and cells.size == 0
    :no_exit => doors.exits is some(cells) and cells.size == 0
  }
}

// The same for a maze that was saved. It may have loops, and only its own passages join its cells.
pub spec fn explains_saved(
  refusal: Refusal,
  layout: Layout,
  walls: [Pair],
  passages: [Pair],
  doors: Doors,
) -> Bool {
  match refusal {
    :unknown_cells(_) | :not_touching(_) | :wall_and_passage(_) =>
      names_slips(refusal, layout, walls, passages, doors)
    :cut_off(cut_off) => is_cut_off(layout, shut_borders(layout, passages), cut_off)
    :passage_loop(_) | :no_entrance | :no_exit => false
  }
}

pub spec fn shut_borders(layout: Layout, passages: [Pair]) -> [Pair] {
  layout.borders.filter(((a, b)) => not lists(passages, a, b))
}

// Whether a refusal names all the slips of one kind in these lists, and nothing else.
pub spec fn names_slips(
  refusal: Refusal,
  layout: Layout,
  walls: [Pair],
  passages: [Pair],
  doors: Doors,
) -> Bool {
  match refusal {
    :unknown_cells(cells) => cells.size > 0 and every cell: Cell {
      cells.has(cell)
        == ((mentions(walls, cell) or mentions(passages, cell) or doors.mentions(cell))
          and not 0 <= cell < layout.cell_count)
    }
    :not_touching(pairs) => pairs.size > 0 and every a: Cell {
      every b: Cell {
        lists(pairs, a, b)
          == ((lists(walls, a, b) or lists(passages, a, b)) and not lists(layout.borders, a, b))
      }
    }
    :wall_and_passage(pairs) => pairs.size > 0 and every a: Cell {
      every b: Cell {
        lists(pairs, a, b) == (lists(walls, a, b) and lists(passages, a, b))
      }
    }
    :passage_loop(_) | :cut_off(_) | :no_entrance | :no_exit => false
  }
}

// Whether these pairs lead round three or more different cells, and back to the first.
pub spec fn is_loop(pairs: [Pair], cells: [Int]) -> Bool {
  cells.size >= 3
    and lists(pairs, cells[0], cells[cells.size - 1])
    and (every at in 1..cells.size { lists(pairs, cells[at - 1], cells[at]) })
    and has_no_repeats(cells)
}

// Whether the cells are just those that are parted from the largest part, and the walls that are
// named are just those of `walls` between cells that are parted.
pub spec fn is_cut_off(layout: Layout, walls: [Pair], cut_off: CutOff) -> Bool {
  cut_off.cells.size > 0
    and (any main in 0..layout.cell_count {
      is_in_largest_part(layout, walls, main) and is_all_but(layout, walls, cut_off.cells, main)
    })
    and every a: Cell {
      every b: Cell {
        lists(cut_off.walls, a, b) == (lists(walls, a, b) and are_parted(layout, walls, a, b))
      }
    }
}

pub spec fn is_in_largest_part(layout: Layout, walls: [Pair], main: Int) -> Bool {
  every cell in 0..layout.cell_count {
    part_size(layout, walls, cell) <= part_size(layout, walls, main)
  }
}

pub spec fn part_size(layout: Layout, walls: [Pair], cell: Int) -> Int {
  range_list(0, layout.cell_count).count(other => not are_parted(layout, walls, cell, other))
}

// Whether these are all of the layout's cells but those in the same part as `main`.
pub spec fn is_all_but(layout: Layout, walls: [Pair], cells: [Int], main: Int) -> Bool {
  every cell: Cell {
    cells.has(cell) == (0 <= cell < layout.cell_count and are_parted(layout, walls, main, cell))
  }
}

// Whether just one of two cells is in some group that no passage may lead out of.
pub spec fn are_parted(layout: Layout, walls: [Pair], a: Int, b: Int) -> Bool {
  any group: Trail {
    is_sealed(layout, walls, group.cells) and group.cells.has(a) != group.cells.has(b)
  }
}

// Whether each border between these cells and the others is one of the walls.
pub spec fn is_sealed(layout: Layout, walls: [Pair], cells: [Int]) -> Bool {
  every (a, b) in layout.borders { cells.has(a) == cells.has(b) or lists(walls, a, b) }
}
