// These tests work out which cells touch from where they'd be on paper.

test "squares touch if they're one step apart" {
  grid = Grid.square(each(1..=4), each(1..=4))
  expect grid.layout.cell_count == grid.columns * grid.rows
  for a in 0..grid.layout.cell_count {
    (a_column, a_row) = grid.place(a)
    expect grid.cell(a_column, a_row) == a
    for b in 0..grid.layout.cell_count {
      (b_column, b_row) = grid.place(b)
      steps = (a_column - b_column).abs() + (a_row - b_row).abs()
      expect grid.layout.touches(a, b) == (steps == 1)
    }
  }
}

fn Grid.hexagon_center(self, cell: Cell) -> (F64, F64) {
  (column, row) = @place(cell)
  (F64(column) + F64(row % 2) / 2.0, F64(row) * (0.75).sqrt())
}

test "hexagons touch if their centers are one width apart" {
  grid = Grid.hexagonal(each(1..=4), each(1..=5))
  expect grid.layout.cell_count == grid.columns * grid.rows
  for a in 0..grid.layout.cell_count {
    for b in 0..grid.layout.cell_count {
      (a_x, a_y) = grid.hexagon_center(a)
      (b_x, b_y) = grid.hexagon_center(b)
      distance = ((a_x - b_x).powi(2) + (a_y - b_y).powi(2)).sqrt()
      expect grid.layout.touches(a, b) == (0.99 < distance < 1.01)
    }
  }
}

// Returns the angles at which a cell begins and ends, in half degrees.
fn Circle.angles(self, cell: Cell) -> (Int, Int) {
  (ring, slot) = @place(cell)
  (slot * 720 / @ring_size(ring), (slot + 1) * 720 / @ring_size(ring))
}

test "a circle's cells touch if they share an arc or a spoke" {
  circle = Circle.new(each(1, 2, 3, 9))
  for a in 0..circle.layout.cell_count {
    (a_ring, a_slot) = circle.place(a)
    (a_from, a_to) = circle.angles(a)
    expect circle.cell(a_ring, a_slot) == a
    for b in 0..a {
      (b_from, b_to) = circle.angles(b)
      expect circle.layout.touches(a, b) == match a_ring - circle.place(b).0 {
        0 => a_from == b_to or a_to == b_from + 720
        1 => max(a_from, b_from) < min(a_to, b_to)
        else => false
      }
    }
  }
}

test "a circle's slots double when its radius does" {
  circle = Circle.new(9)
  expect List.filled_by(9, ring => circle.ring_size(ring)) == [1, 6, 12, 12, 24, 24, 24, 24, 48]
  expect circle.layout.cell_count == 175
}

test "a grid's sides are its first and last rows and columns" {
  grid = each(Grid.square(4, 3), Grid.hexagonal(4, 3))
  expect grid.top() == [0, 1, 2, 3] and grid.bottom() == [8, 9, 10, 11]
  expect grid.left() == [0, 4, 8] and grid.right() == [3, 7, 11]
  expect grid.rim() == [0, 1, 2, 3, 4, 7, 8, 9, 10, 11]
}

test "a grid's rim is the cells that lack a neighbor, once each" {
  (columns, rows) = (each(1..=5), each(1..=5))
  (grid, sides) = each((Grid.square(columns, rows), 4), (Grid.hexagonal(columns, rows), 6))
  cells = List.filled_by(columns * rows, cell => cell)
  expect grid.rim() == cells.filter(a => cells.count(b => grid.layout.touches(a, b)) < sides)
}

expect Grid.square(1, 3).rim() == [0, 1, 2]
expect Circle.new(3).rim() == [7, 8, 9, 10, 11, 12, 13, 14, 15, 16, 17, 18]
expect Circle.new(1).rim() == [0]

expect Grid.square(0, 5) fails :no_cells
expect Grid.hexagonal(-2, -2) fails :no_cells
expect Circle.new(0) fails :no_cells
expect Grid.square(Int.max_value(), Int.max_value()) fails :too_large
expect Circle.new(Int.max_value()) fails :too_large

test "a shape with too many borders is refused before it takes any memory" {
  expect Grid.square(30_000, 30_000) fails :too_large
  expect Grid.hexagonal(20_000, 20_000) fails :too_large
  expect Circle.new(20_000) fails :too_large
}
