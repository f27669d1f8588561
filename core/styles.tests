import ./shapes { Grid }

// Counts how often each choice of borders comes up.
fn tally(
  style: Style,
  region_count: Size,
  borders: [(Int, Int)],
  tries: Int,
) -> Map<List<Int>, Int> {
  var rng = random.new(1), counts = Map<List<Int>, Int>()
  for _ in 0..tries {
    counts.increment(choose_borders(style, region_count, borders, edit rng).sorted())
  }

  counts
}

test "one region needs no passage" { expect tally(each(Style.all), 1, [], 1).keys() == [[]] }

test "any of the borders between two regions may open, but only one of them" {
  chosen = tally(each(Style.all), 3, [(0, 1), (1, 0), (1, 2), (0, 1)], 100)
  expect chosen.keys().sorted() == [[0, 2], [1, 2], [2, 3]]
}

test "loop-erased walking makes each of a 3 by 2 grid's 15 mazes equally often" {
  counts = tally(:loop_erased_walk, 6, Grid.square(3, 2).layout.borders, 60_000)

  // This is about three standard deviations. Merging is further out than that.
  is_even = counts.all((_, count) => 3_820 < count < 4_180)
  expect counts.size == 15 and is_even
}

test "backtracking never backs up while it could go on" {
  // Where all four regions touch, that leaves only the 12 mazes that are one corridor.
  borders = [(0, 1), (0, 2), (0, 3), (1, 2), (1, 3), (2, 3)]
  expect tally(:backtracking, 4, borders, 1_000).size == 12
  expect tally(each(Style.merging, Style.loop_erased_walk), 4, borders, 1_000).size == 16
}
