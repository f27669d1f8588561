expect Layout.new(1, []).borders.is_empty()
expect Layout.new(3, [(2, 1), (0, 1), (1, 2), (1, 1)]).borders == [(0, 1), (1, 2)]

expect Layout.new(0, []) fails :no_cells
expect Layout.new(max_size + 1, []) fails :too_large
expect Layout.new(2, [(0, 2)]) fails :unknown_cell(2)
expect Layout.new(2, [(-1, 0)]) fails :unknown_cell(-1)

type FewCells = Int where 0 <= it < 6

test "cells touch exactly when the author said so" (given: List<(FewCells, FewCells)>) {
  pairs: List<Pair> = given.map(((a, b)) => (Int(a), Int(b)))
  layout = Layout.new(6, pairs)
  for a in -1..=6 {
    for b in -1..=6 {
      expect layout.touches(a, b) == (a != b and (pairs.has((a, b)) or pairs.has((b, a))))
    }
  }
}

test "a shape is cut from a grid by listing its cells" {
  corner = [(0, 0), (0, 1), (1, 1), (5, 5)]
  layout = Layout.of(corner, ((x, y)) => [(x + 1, y), (x, y + 1)])
  expect layout.cell_count == 4 and layout.borders == [(0, 1), (1, 2)]
}

test "a cell that's listed twice is refused" {
  rooms: List<Text> = ["hall", "attic", "hall"]
  expect Layout.of(rooms, _ => []) fails :repeated_cell(2)
}

test "the later of two equal cells is the one that's named" {
  expect Layout.of([7, 7, 8], _ => []) fails :repeated_cell(1)
}

test "listed cells touch if either is a neighbor of the other" (given: List<(FewCells, FewCells)>) {
  cells = [4, 0, 5, 2]
  pairs: List<Pair> = given.map(((a, b)) => (Int(a), Int(b)))
  layout = Layout.of(cells, cell => pairs.filter(pair => pair.0 == cell).map(pair => pair.1))
  expect layout.cell_count == cells.size
  for a_number, a in cells {
    for b_number, b in cells {
      are_neighbors = pairs.has((a, b)) or pairs.has((b, a))
      expect layout.touches(a_number, b_number) == (a != b and are_neighbors)
    }
  }
}

expect "{LayoutError.no_cells}" == "a layout needs at least one cell"
expect "{LayoutError.too_large}".contains("at most 1073741824 cells")
expect "{LayoutError.unknown_cell(5)}" == "the layout has no cell 5"
expect "{LayoutError.repeated_cell(2)}" == "cell 2 is the same as an earlier cell"
