// Where an author allows the entrance and the exit to be.

import ./layout { Cell, Layout }

// A list that's left out allows every cell. Order and repeats don't matter.
pub data Doors { entrances: List<Cell>? = none, exits: List<Cell>? = none }

// A list counts even if it allows every cell.
pub fn Doors.are_given(self) -> Bool {
  claim result == (self != Doors {})

  @entrances is not none or @exits is not none
}

pub spec fn Doors.allow(self, entrance: Int, exit: Int) -> Bool {
  is_allowed(@entrances, entrance) and is_allowed(@exits, exit)
}

pub spec fn is_allowed(allowed: List<Cell>?, cell: Int) -> Bool {
  if allowed is some(cells) { cells.has(cell) }
}

// Returns the cells that are in either list.
pub fn Doors.listed(self) -> List<Cell> {
  claim every cell: Cell { result.has(cell) == @mentions(cell) }

  (@entrances else []) + (@exits else [])
}

pub spec fn Doors.mentions(self, cell: Int) -> Bool {
  (@entrances is some(entrances) and entrances.has(cell))
    or (@exits is some(exits) and exits.has(cell))
}

// Whether a maze on this layout can have these doors: each list has some cells, and they all exist.
pub spec fn Doors.fit(self, layout: Layout) -> Bool {
  fits(@entrances, layout.cell_count) and fits(@exits, layout.cell_count)
}

spec fn fits(allowed: List<Cell>?, cell_count: Int) -> Bool {
  if allowed is some(cells) {
    cells.size > 0 and every cell in cells { 0 <= cell < cell_count }
  }
}
