// Opens a room, by opening the walls between its cells.

import ./fixed { Fixed }
import ./layout { Cell, Layout, Pair }
import ./passages { Passages }

// Opens each wall that's between two of the cells and isn't fixed, and returns those walls in
// ascending order.
pub fn open_walls_among(
  edit passages: Passages,
  layout: Layout,
  fixed: Fixed,
  cells: [Cell],
) -> List<Pair> {
  room = Set.of(cells)
  walls = fixed.openable(layout)
    .filter(((a, b)) => { room.has(a) and room.has(b) and not passages.is_open(a, b) })

  for (a, b) in walls { passages.open(a, b) }
  walls
}
