// The open passages between some cells.

import ./layout { Cell }

// `exits[cell]` has the cells that are one step from that cell.
pub type Passages { pub readonly exits: List<List<Cell>> }

pub fn Passages.closed(cell_count: Size) -> Passages {
  Passages { exits: List.filled(cell_count, List<Cell>()) }
}

pub fn Passages.has_cell(self, cell: Cell) -> Bool { 0 <= cell < @exits.size }

pub fn Passages.is_open(self, a: Cell, b: Cell) -> Bool {
  if not @has_cell(a) or not @has_cell(b) { return false }

  // Searching the shorter list keeps this quick beside a cell that has a great many exits.
  if @exits[a].size <= @exits[b].size { @exits[a].has(b) } else { @exits[b].has(a) }
}

// Opens a passage, unless it's open already.
pub fn Passages.open(edit self, a: Cell, b: Cell) {
  require @has_cell(a), @has_cell(b), a != b

  if @is_open(a, b) { return }
  @exits[a].push(b)
  @exits[b].push(a)
}

pub fn Passages.is_dead_end(self, cell: Cell) -> Bool { @exits[cell].size == 1 }

pub fn Passages.dead_ends(self) -> List<Cell> {
  List.filled_by(@exits.size, cell => cell).filter(cell => @is_dead_end(cell))
}
