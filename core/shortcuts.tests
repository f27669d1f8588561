import random
import ./carving { carve_passages }
import ./fixed { Fixed }
import ./shapes { Grid }
import ./solution { solve }
import ./styles { Style }

// Measures afresh how long a way through the wall would be.
fn is_shortcut(passages: Passages, solution: Solution, a: Cell, b: Cell) -> Bool {
  to_entrance = Survey.of(passages, solution.entrance).distances
  to_exit = Survey.of(passages, solution.exit).distances
  [(a, b), (b, a)].any(((x, y)) => to_entrance[x] + 1 + to_exit[y] <= solution.steps())
}

// The narrow grids have long branches that lie beyond the margin, and the wide ones make it grow.
test "whatever the margin, a wall is harmless just if it wouldn't spoil the solution" {
  layout =
    each(Grid.square(40, 2), Grid.square(25, 4), Grid.square(9, 9), Grid.hexagonal(20, 3)).layout
  margin = each(1, 2, 5, 100)
  var rng = random.new(1)
  for seed in 0..30 {
    var passages = carve_passages(layout, Style.all[seed % 3], Fixed {}, edit rng)
    (entrance, exit) = (rng.below(layout.cell_count), rng.below(layout.cell_count))
    solution = solve(passages, Survey.of(passages, exit), entrance)
    var shortcuts = Shortcuts.of(passages, solution, margin)
    var walls = layout.borders.filter(((a, b)) => not passages.is_open(a, b))
    rng.shuffle(edit walls)
    for (a, b) in walls {
      is_harmless = shortcuts.harmless_among(passages, a, [b]) == [b]
      expect is_harmless != is_shortcut(passages, solution, a, b)
      if is_harmless { shortcuts.open(edit passages, a, b) }
    }
  }
}
