// Opens a maze's passages, around the ones that are fixed.

import graph { UnionFind }
import random { Rng }
import ./fixed { Fixed }
import ./layout { Cell, Layout, Pair }
import ./passages { Passages }
import ./styles { Style, choose_borders }

// `fixed` has to have passed its check.
pub fn carve_passages(layout: Layout, style: Style, fixed: Fixed, edit rng: Rng) -> Passages {
  proved require every (a, b) in fixed.passages { fixed.allows(layout, a, b) }
  claim result.exits.size == layout.cell_count
  claim every (a, b) in fixed.passages { result.joins(a, b) }
  claim every a: Cell {
    every b: Cell {
      if result.joins(a, b) { fixed.allows(layout, a, b) }
    }
  }

  (region_count, regions) = number_regions(layout.cell_count, fixed.passages)
  borders = fixed.openable(layout).filter(((a, b)) => regions[a] != regions[b])
  sides = borders.map(((a, b)) => (regions[a], regions[b]))

  var passages = Passages.of(layout.cell_count, fixed.passages)
  for position in choose_borders(style, region_count, sides, edit rng) {
    (a, b) = borders[position]
    passages.open(a, b)
  }

  passages
}

// Cells that fixed passages join are one region. Returns the number of regions, and each cell's.
fn number_regions(cell_count: Size, passages: [Pair]) -> (Size, List<Int>) {
  var joined = UnionFind.new()
  for (a, b) in passages { _ = joined.union(a, b) }

  var count = 0, regions = List<Int>()
  for cell, lowest in joined.labels(cell_count) {
    if lowest == cell {
      regions.push(count)
      count += 1
    } else {
      regions.push(regions[lowest])
    }
  }

  (count, regions)
}
