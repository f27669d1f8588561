// The built-in layouts. Each also says where its cells are, so that a maze on it can be drawn.

import ./layout { Cell, Layout, LayoutError, Pair, max_size }

// Squares or hexagons, numbered along each row from the top left.
pub type Grid { pub readonly columns: Size, pub readonly rows: Size, pub readonly layout: Layout }

pub fn Grid.square(columns: Int, rows: Int) -> Grid fails LayoutError {
  Grid.of(columns, rows, is_staggered: false)
}

// The hexagons have a corner at the top. Rows 1, 3, 5 and so on are half a cell to the right.
pub fn Grid.hexagonal(columns: Int, rows: Int) -> Grid fails LayoutError {
  Grid.of(columns, rows, is_staggered: true)
}

// Where the rows are staggered, a cell touches two cells of the next row, and not just one.
fn Grid.of(columns: Int, rows: Int, is_staggered: Bool) -> Grid fails LayoutError {
  if columns < 1 or rows < 1 { fail :no_cells }
  if columns > max_size / rows { fail :too_large }

  // Too many borders would fill the memory before `Layout.new` could refuse them.
  between_rows = if is_staggered { 2 * columns - 1 } else { columns }
  if rows * (columns - 1) + (rows - 1) * between_rows > max_size { fail :too_large }

  var touching = List<Pair>()
  for row in 0..rows {
    for column in 0..columns {
      cell = row * columns + column
      if column + 1 < columns { touching.push((cell, cell + 1)) }
      if row + 1 == rows { continue }

      touching.push((cell, cell + columns))
      sideways = if row % 2 == 0 { -1 } else { 1 }
      if is_staggered and 0 <= column + sideways < columns {
        touching.push((cell, cell + columns + sideways))
      }
    }
  }

  Grid { columns, rows, layout: Layout.new(columns * rows, touching) }
}

pub fn Grid.cell(self, column: Int, row: Int) -> Cell {
  require 0 <= column < @columns, 0 <= row < @rows

  row * @columns + column
}

// Returns a cell's column and row.
pub fn Grid.place(self, cell: Cell) -> (Int, Int) {
  require @layout.has(cell)

  (cell % @columns, cell / @columns)
}

// Each of these returns the cells along one side, in ascending order.
pub fn Grid.top(self) -> List<Cell> { @cells_in_row(0) }
pub fn Grid.bottom(self) -> List<Cell> { @cells_in_row(@rows - 1) }
pub fn Grid.left(self) -> List<Cell> { @cells_in_column(0) }
pub fn Grid.right(self) -> List<Cell> { @cells_in_column(@columns - 1) }

// Returns the cells on the outer wall, once each and in ascending order.
pub fn Grid.rim(self) -> List<Cell> {
  var cells = @top() + @bottom() + @left() + @right()
  cells.sort()
  cells.dedup()
  cells
}

fn Grid.cells_in_row(self, row: Int) -> List<Cell> {
  List.filled_by(@columns, column => @cell(column, row))
}

fn Grid.cells_in_column(self, column: Int) -> List<Cell> {
  List.filled_by(@rows, row => @cell(column, row))
}

// Rings of cells around a center. Ring 0 is the center, which is cell 0. Every other ring is cut
// into equal slots, numbered in the same direction from the same angle.
pub type Circle {
  pub readonly rings: Size,
  pub readonly layout: Layout,
  // The first cell of each ring, and then the number of cells.
  starts: List<Cell>,
}

// The center counts as one of the rings.
pub fn Circle.new(rings: Int) -> Circle fails LayoutError {
  if rings < 1 { fail :no_cells }

  // The number of slots doubles whenever the radius has, which keeps the cells roughly square.
  var starts: List<Cell> = [0, 1], slots = 6
  for ring in 1..rings {
    if slots == 3 * ring { slots *= 2 }
    starts.push(starts[ring] + slots)

    // Each cell but the center adds two borders.
    if 2 * (starts[ring + 1] - 1) > max_size { fail :too_large }
  }

  var touching = List<Pair>()
  for ring in 1..rings {
    (inner_start, start) = (starts[ring - 1], starts[ring])
    (inner_size, size) = (start - inner_start, starts[ring + 1] - start)
    for slot in 0..size {
      touching.push((start + slot, start + (slot + 1) % size))
      touching.push((start + slot, inner_start + slot * inner_size / size))
    }
  }

  Circle { rings, layout: Layout.new(starts[rings], touching), starts }
}

// Returns the number of slots in a ring.
pub fn Circle.ring_size(self, ring: Int) -> Int {
  require 0 <= ring < @rings

  @starts[ring + 1] - @starts[ring]
}

pub fn Circle.cell(self, ring: Int, slot: Int) -> Cell {
  require 0 <= ring < @rings, 0 <= slot < @ring_size(ring)

  @starts[ring] + slot
}

// Returns a cell's ring and slot.
pub fn Circle.place(self, cell: Cell) -> (Int, Int) {
  require @layout.has(cell)

  ring = @starts.partition_point(start => start <= cell) - 1
  (ring, cell - @starts[ring])
}

// Returns the cells of the outermost ring, in ascending order.
pub fn Circle.rim(self) -> List<Cell> {
  ring = @rings - 1
  List.filled_by(@ring_size(ring), slot => @cell(ring, slot))
}
