// The cells of a maze, and which of them touch.

// Cells are numbered from 0.
pub type Cell = Int

// Two cells. Either may come first in a pair that's passed in. One that comes out has the lower
// first.
pub type Pair = (Cell, Cell)

// The most cells that a layout can have, and the most borders. It's the limit of the `graph`
// package, which holds them during carving.
pub const max_size = 1 << 30

pub type LayoutError = no_cells | too_large | unknown_cell(Cell) | repeated_cell(Cell)

pub LayoutError is Shown {
  fn text(self) -> Text {
    match self {
      :no_cells => "a layout needs at least one cell"
      :too_large => "a layout can have at most {max_size} cells, and as many borders"
      :unknown_cell(cell) => "the layout has no cell {cell}"
      :repeated_cell(cell) => "cell {cell} is the same as an earlier cell"
    }
  }
}

// `borders` has each pair of cells that touch, once and in ascending order.
pub type Layout { pub readonly cell_count: Size, pub readonly borders: List<Pair> }
  claim 1 <= @cell_count <= max_size and @borders.size <= max_size
  claim every border in @borders { 0 <= border.0 < border.1 < @cell_count }
  claim is_ascending(@borders)

// Makes a layout of numbered cells. A pair that's given twice counts once, and one that pairs a
// cell with itself is left out, since no passage could go there.
pub fn Layout.new(cell_count: Int, touching: [Pair]) -> Layout fails LayoutError {
  claim if succeeds { result.cell_count == cell_count }
  claim if succeeds {
    every a: Cell {
      every b: Cell {
        lists(result.borders, a, b) == (a != b and lists(touching, a, b))
      }
    }
  }

  // It fails only for a reason that's true.
  claim if fails error {
    match error {
      :no_cells => cell_count < 1
      :too_large => cell_count > max_size or touching.size > max_size
      :unknown_cell(cell) => mentions(touching, cell) and not 0 <= cell < cell_count
      :repeated_cell(_) => false
    }
  }

  if cell_count < 1 { fail :no_cells }
  if cell_count > max_size { fail :too_large }

  var borders = List<Pair>()
  for (a, b) in touching {
    if not 0 <= a < cell_count { fail :unknown_cell(a) }
    if not 0 <= b < cell_count { fail :unknown_cell(b) }
    if a != b { borders.push(ordered(a, b)) }
  }

  borders.sort()
  borders.dedup()
  if borders.size > max_size { fail :too_large }
  Layout { cell_count, borders }
}

// Makes a layout of the author's own cells, such as names or coordinates. A cell's number is its
// position in `cells`. Two cells touch if either is a neighbor of the other. A neighbor that isn't
// in `cells` is beyond the maze's edge, so a shape can be cut from a grid by listing its cells.
pub fn Layout.of<T: Key + Copy + Owned>(cells: [T], neighbors: fn(T) -> List<T>) -> Layout
    fails LayoutError {
  var numbers = Map<T, Cell>()
  for number, cell in cells {
    if numbers.put(cell, number) is not none { fail :repeated_cell(number) }
  }

  var touching = List<Pair>()
  for number, cell in cells {
    for neighbor in neighbors(cell) {
      if numbers.get(neighbor) is some(other) { touching.push((number, other)) }
    }
  }

  Layout.new(cells.size, touching)
}

pub fn Layout.has(self, cell: Cell) -> Bool { 0 <= cell < @cell_count }

pub fn Layout.touches(self, a: Cell, b: Cell) -> Bool {
  claim result == lists(@borders, a, b)

  pair = ordered(a, b)
  @borders.get(@borders.partition_point(border => border < pair)) == pair
}

// Returns the borders that aren't among these pairs.
pub fn borders_except(layout: Layout, pairs: [Pair]) -> List<Pair> {
  claim is_ascending(result)
  claim every (a, b) in result {
    a < b and lists(layout.borders, a, b) and not lists(pairs, a, b)
  }

  claim every (a, b) in layout.borders { result.has((a, b)) or lists(pairs, a, b) }

  excluded = Set.of(pairs.map(((a, b)) => ordered(a, b)))
  layout.borders.filter(border => not excluded.has(border))
}

pub fn ordered(a: Cell, b: Cell) -> Pair {
  if a <= b { (a, b) } else { (b, a) }
}

// Whether one of the pairs is these two cells, either way round.
pub spec fn lists(pairs: [Pair], a: Int, b: Int) -> Bool {
  any pair in pairs {
    (pair.0 == a and pair.1 == b) or (pair.0 == b and pair.1 == a)
  }
}

// Whether two lists have the same pairs, whatever their order and repeats.
pub spec fn are_same_pairs(pairs: [Pair], others: [Pair]) -> Bool {
  every a: Cell {
    every b: Cell { lists(pairs, a, b) == lists(others, a, b) }
  }
}

pub spec fn mentions(pairs: [Pair], cell: Int) -> Bool {
  any pair in pairs { pair.0 == cell or pair.1 == cell }
}

// Whether the pairs are in ascending order, with no repeats.
pub spec fn is_ascending(pairs: [Pair]) -> Bool {
  every at in 0..pairs.size {
    every earlier in 0..at { pairs[earlier] < pairs[at] }
  }
}
