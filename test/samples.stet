// Layouts and doors that several scripts use. It has no `main`, so it isn't run as a script.

import mazes { Doors, Grid, Layout, Pair }

pub fn on_rim(grid: Grid) -> Doors { Doors { entrances: grid.rim(), exits: grid.rim() } }

// Each cell touches all of the first `hubs` cells.
pub fn around_hubs(cell_count: Int, hubs: Int) -> Layout {
  var touching = List<Pair>()
  for hub in 0..hubs {
    for cell in hub + 1..cell_count { touching.push((hub, cell)) }
  }

  Layout.new(cell_count, touching)
}
