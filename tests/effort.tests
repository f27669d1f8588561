// Checks how much work carving takes. Every step of a walk uses a random number, so counting those
// measures the work, and gives the same answer on any machine.

import mazes { Cell, Circle, Fixed, Grid, Layout, Pair, Style, carve }
import random { Rng }

// Loop-erased walking on a plain grid takes about 2 to 10 for each border.
const most_numbers_per_border = 20

fn is_quick(layout: Layout, style: Style, fixed: Fixed, seed: Int) -> Bool {
  var rng = random.new(seed), replay = random.new(seed)
  _ = carve(layout, style, edit rng, fixed)
  first_unused = rng.next()
  for _ in 0..=most_numbers_per_border * layout.borders.size {
    if replay.next() == first_unused { return true }
  }

  false
}

test "it's quick to carve one corner of a maze again, keeping the other walls" {
  grid = Grid.square(100, 100)
  var rng = random.new(1)
  walls = carve(grid.layout, :backtracking, edit rng).walls().filter(((a, _)) => {
    (column, row) = grid.place(a)
    column >= 10 or row >= 10
  })

  expect is_quick(grid.layout, each(Style.all), Fixed { walls }, 1)
}

// With no loops and no walls let go, just one maze is possible.
test "it's quick to carve around nearly all the walls of any earlier maze" {
  layout = each(Grid.square(70, 70).layout, Grid.hexagonal(70, 70).layout, Circle.new(40).layout)
  var rng = random.new(1)
  for seed in 0..12 {
    var earlier = carve(layout, Style.all[seed % 3], edit rng)
    _ = earlier.remove_dead_ends(edit rng, max_loops: seed / 3)
    walls = earlier.walls()
    fixed = Fixed { walls: rng.sample(walls, walls.size - seed / 3 * rng.below(10)) }
    for style in Style.all { expect is_quick(layout, style, fixed, seed) }
  }
}

// An author's own layout, which begins as one cell.
type Plan { cell_count: Int = 1, touching: List<Pair> = [] }

// Adds a row of cells that leads away from `from`, and returns the last.
fn Plan.add_corridor(edit self, from: Cell, length: Int) -> Cell {
  var end = from
  for _ in 0..length {
    @touching.push((end, @cell_count))
    end = @cell_count
    @cell_count += 1
  }

  end
}

fn Plan.add_room(edit self, door: Cell, room: Layout) {
  first = @cell_count
  @touching.push((door, first))
  for (a, b) in room.borders { @touching.push((first + a, first + b)) }
  @cell_count += room.cell_count
}

fn Plan.any_cell(self, edit rng: Rng) -> Cell { rng.below(@cell_count) }

fn Plan.layout(self) -> Layout { Layout.new(@cell_count, @touching) }

test "it's quick to carve a few long corridors that branch and meet" {
  seed = each(0..20)
  var rng = random.new(seed), plan = Plan {}
  for _ in 0..=seed / 2 {
    end = plan.add_corridor(plan.any_cell(edit rng), rng.between(1, 2_000))
    if rng.chance(0.7) { plan.touching.push((end, plan.any_cell(edit rng))) }
  }

  for style in Style.all { expect is_quick(plan.layout(), style, Fixed {}, seed) }
}

test "it's quick to carve rooms that each have one way in, however far apart they are" {
  seed = each(0..20)
  var rng = random.new(seed), plan = Plan {}
  for _ in 0..20 {
    from = if rng.chance(0.7) { plan.cell_count - 1 } else { plan.any_cell(edit rng) }
    door = plan.add_corridor(from, rng.below(1 + 20 * seed))
    plan.add_room(door, Grid.hexagonal(rng.between(3, 12), rng.between(3, 12)).layout)
  }

  for style in Style.all { expect is_quick(plan.layout(), style, Fixed {}, seed) }
}

test "it's quick to carve a room that a long corridor leaves and comes back to" {
  var plan = Plan {}
  (way_in, way_out) = (plan.add_corridor(0, 2_000), plan.add_corridor(0, 2_000))
  plan.add_room(way_in, Grid.square(30, 30).layout)
  plan.touching.push((way_out, plan.cell_count - 1))
  expect is_quick(plan.layout(), each(Style.all), Fixed {}, each(0..5))
}
