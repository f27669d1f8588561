// The open passages between some cells.

import ./layout { Cell, Layout, Pair, lists }

// `exits[cell]` has the cells that are one step from that cell.
pub type Passages { pub readonly exits: List<List<Cell>> }
  claim every cell, exits in @exits {
    every other in exits {
      other != cell and 0 <= other < @exits.size and @exits[other].has(cell)
    }
  }
  claim every exits in @exits { has_no_repeats(exits) }

pub spec fn has_no_repeats(cells: [Int]) -> Bool {
  every at in 0..cells.size {
    every earlier in 0..at { cells[earlier] != cells[at] }
  }
}

pub spec fn Passages.joins(self, a: Int, b: Int) -> Bool {
  0 <= a < @exits.size and any other in @exits[a] { other == b }
}

// Whether a passage only joins cells that touch.
pub spec fn Passages.fit(self, layout: Layout) -> Bool {
  every a: Cell {
    every b: Cell {
      if @joins(a, b) { lists(layout.borders, a, b) }
    }
  }
}

// Whether all the passages from before are still open.
pub spec fn Passages.includes(self, before: Passages) -> Bool {
  @exits.size == before.exits.size and every a: Cell {
    every b: Cell {
      if before.joins(a, b) { @joins(a, b) }
    }
  }
}

// Whether these are the passages from before, and one between two cells.
pub spec fn Passages.adds(self, before: Passages, a: Int, b: Int) -> Bool {
  @exits.size == before.exits.size and every x: Cell {
    every y: Cell {
      @joins(x, y) == (before.joins(x, y) or (x == a and y == b) or (x == b and y == a))
    }
  }
}

pub fn Passages.closed(cell_count: Size) -> Passages {
  claim result.exits.size == cell_count
  claim every a: Cell {
    every b: Cell { not result.joins(a, b) }
  }

  Passages { exits: List.filled(cell_count, List<Cell>()) }
}

pub fn Passages.of(cell_count: Size, pairs: [Pair]) -> Passages {
  claim result.exits.size == cell_count
  claim every a: Cell {
    every b: Cell { result.joins(a, b) == lists(pairs, a, b) }
  }

  var passages = Passages.closed(cell_count)
  for (a, b) in pairs { passages.open(a, b) }
  passages
}

pub fn Passages.has_cell(self, cell: Cell) -> Bool { 0 <= cell < @exits.size }

pub fn Passages.is_open(self, a: Cell, b: Cell) -> Bool {
  claim result == @joins(a, b)

  if not @has_cell(a) or not @has_cell(b) { return false }

  // Searching the shorter list keeps this quick beside a cell that has a great many exits.
  if @exits[a].size <= @exits[b].size { @exits[a].has(b) } else { @exits[b].has(a) }
}

// Opens a passage, unless it's open already.
pub fn Passages.open(edit self, a: Cell, b: Cell) {
  require @has_cell(a), @has_cell(b), a != b
  claim @adds(old self, a, b)

  if @is_open(a, b) { return }
  @exits[a].push(b)
  @exits[b].push(a)
}

pub fn Passages.is_dead_end(self, cell: Cell) -> Bool { @exits[cell].size == 1 }

pub fn Passages.dead_ends(self) -> List<Cell> {
  List.filled_by(@exits.size, cell => cell).filter(cell => @is_dead_end(cell))
}
