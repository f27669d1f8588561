// Finds the parts that walls divide a layout into, and the cells that are cut off.

import graph { UnionFind }
import ./layout { Cell, Layout, Pair, are_same_pairs, borders_except }
import ./reasons { are_parted, is_cut_off, is_in_largest_part, is_sealed, part_size }
import ./refusals { CutOff }
import ./routes { Trail }

// Returns the cells outside the largest part, if there are any, and the walls between parts. Those
// walls stay in the order that they were given.
pub fn find_cut_off(layout: Layout, walls: [Pair]) -> CutOff? {
  claim if result is some(cut_off) { is_cut_off(layout, walls, cut_off) }

  parts = label_parts(layout, walls)
  (largest, size) = largest_part(parts)
  if size == layout.cell_count { return none }

  cells = List.filled_by(layout.cell_count, cell => cell).filter(cell => parts[cell] != largest)

  // `main` is a cell of the largest part, and the cells that are named are those parted from it.
  spec main = parts.find_where(part => part == largest) else 0
  prove parts[main] == largest
  prove every cell: Cell {
    cells.has(cell) == (0 <= cell < parts.size and parts[cell] != largest)
  }

  prove cells.size > 0
  prove every cell in 0..parts.size {
    part_size(layout, walls, cell) == parts.count(part => part == parts[cell])
  }

  prove is_in_largest_part(layout, walls, main)
  CutOff { cells, walls: walls.filter(((a, b)) => parts[a] != parts[b]) }
}

// Returns the part that has the most cells, and how many. Of equal parts, it's the lowest.
fn largest_part(parts: [Size]) -> (Int, Int) {
  claim result.1 == parts.count(part => part == result.0)
  claim every other in parts { parts.count(part => part == other) <= result.1 }

  var sizes = List.filled(parts.size, 0), largest = 0
  for at, part in parts {
    invariant every other, size in sizes { size == parts[..at].count(each => each == other) }
    invariant every other in parts[..at] { other < sizes.size }

    sizes[part] += 1
  }

  for part, size in sizes {
    invariant every other in 0..part { sizes[other] <= sizes[largest] }

    if size > sizes[largest] { largest = part }
  }

  (largest, sizes[largest])
}

// Returns the part that each cell is in. A part is named by its lowest cell.
fn label_parts(layout: Layout, walls: [Pair]) -> List<Size> {
  claim result.size == layout.cell_count
  claim every a in 0..result.size {
    every b in 0..result.size { (result[a] != result[b]) == are_parted(layout, walls, a, b) }
  }

  var joined = UnionFind.new()
  openable = borders_except(layout, walls)
  for at, (a, b) in openable {
    // Cells have the same label if a border so far joins them, and never if they're parted.
    invariant every (x, y) in openable[..at] {
      joined.smallest_in_set(x) == joined.smallest_in_set(y)
    }

    invariant every group: Trail {
      if is_sealed(layout, walls, group.cells) {
        every cell: Cell {
          group.cells.has(cell) == group.cells.has(joined.smallest_in_set(cell))
        }
      }
    }

    _ = joined.union(a, b)
  }

  parts = joined.labels(layout.cell_count)

  // The cells that have one label are a sealed group.
  prove every a in 0..parts.size {
    every b in 0..parts.size {
      if parts[a] != parts[b] { are_parted(layout, walls, a, b) }
    }
  } by {
    group = Trail { cells: range_list(0, parts.size).filter(cell => parts[cell] == parts[a]) }
    prove every cell in 0..parts.size { group.cells.has(cell) == (parts[cell] == parts[a]) }
    prove is_sealed(layout, walls, group.cells)
  }

  parts
}

// The order of the walls and their repeats don't change what's cut off.
pub proof fn same_walls_cut_off(layout: Layout, walls: [Pair], same: [Pair], cut_off: CutOff) {
  require are_same_pairs(walls, same), is_cut_off(layout, walls, cut_off)
  claim is_cut_off(layout, same, cut_off)

  prove every a: Cell {
    every b: Cell {
      are_parted(layout, walls, a, b) == are_parted(layout, same, a, b)
    }
  }

  prove every cell in 0..layout.cell_count {
    part_size(layout, walls, cell) == part_size(layout, same, cell)
  }
}
