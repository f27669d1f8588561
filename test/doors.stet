// Carves large mazes with and without doors, and prints how long that took.

import mazes { Grid, Style, carve }
import random
import ./samples { on_rim }

// Each time is the best of three, so that a busy machine doesn't decide the answer.
fn compare_carving(grid: Grid, style: Style) {
  var plain_time = 1h, doors_time = 1h
  for _ in 0..3 {
    var rng = random.new(1), same = random.new(1)
    started = Clock.monotonic()
    plain = carve(grid.layout, style, edit rng)
    halfway = Clock.monotonic()
    with_doors = carve(grid.layout, style, edit same, doors: on_rim(grid))
    doors_time = min(doors_time, Clock.monotonic() - halfway)
    plain_time = min(plain_time, halfway - started)
    if with_doors.passages() != plain.passages() { panic("{style}: doors changed the passages") }
  }

  Console.print("{style}: carved in {plain_time.ms()} ms, or {doors_time.ms()} ms with doors")
  if doors_time > plain_time * 2 { panic("{style}: doors more than doubled the time") }
}

fn main() {
  million = Grid.square(1_000, 1_000)
  for style in Style.all { compare_carving(million, style) }
}
