// How many passages are open, and proofs about that. None of this is compiled.

import ./layout { Cell, Layout, Pair, lists }
import ./passages { Passages, has_no_repeats }
import ./survey { Survey }
import ./trees { is_tree }

pub spec fn count_open(layout: Layout, passages: Passages) -> Int {
  layout.borders.count(((a, b)) => passages.joins(a, b))
}

// Opening a border that was shut adds one to the count, since the layout lists it just once.
pub proof fn opening_adds_one(layout: Layout, before: Passages, after: Passages, a: Cell, b: Cell) {
  require lists(layout.borders, a, b), not before.joins(a, b), after.adds(before, a, b)
  claim count_open(layout, after) == count_open(layout, before) + 1
}

// Whether one of the first `cells` cells takes its step toward the goal across this border.
spec fn is_stepped_over(survey: Survey, cells: Int, a: Int, b: Int) -> Bool {
  (a < cells and survey.next.get(a) == b) or (b < cells and survey.next.get(b) == a)
}

// Each cell but the goal steps across a border of its own.
proof fn count_steps(layout: Layout, survey: Survey, passages: Passages, cells: Int) {
  require survey.describes(passages), every distance in survey.distances { distance >= 0 }
  require 0 <= cells <= passages.exits.size
  require passages.fit(layout)
  claim layout.borders.count(((a, b)) => is_stepped_over(survey, cells, a, b))
    == if survey.goal < cells { cells - 1 } else { cells }
  decreases cells

  if cells > 0 {
    cell = cells - 1
    count_steps(layout, survey, passages, cell)

    // The goal takes no step. Any other cell steps over one border, which no other cell steps over.
    if cell == survey.goal {
      count_same(
        layout.borders,
        ((a, b)) => is_stepped_over(survey, cells, a, b),
        ((a, b)) => is_stepped_over(survey, cell, a, b),
      )
    } else {
      next = survey.next[cell]
      prove passages.joins(cell, next)
      prove lists(layout.borders, cell, next)
      prove survey.next[next] != cell
      if layout.borders.find_where(border => border == (cell, next) or border == (next, cell))
          is some(at) {
        count_differs_at(
          layout.borders,
          at,
          ((a, b)) => is_stepped_over(survey, cells, a, b),
          ((a, b)) => is_stepped_over(survey, cell, a, b),
        )
      }
    }
  }
}

// It takes one passage fewer than there are cells to join them all, and any more make a loop.
pub proof fn count_tells_tree(layout: Layout, survey: Survey, passages: Passages) {
  require survey.describes(passages), every distance in survey.distances { distance >= 0 }
  require passages.exits.size == layout.cell_count
  require passages.fit(layout)
  claim count_open(layout, passages) >= layout.cell_count - 1
  claim (count_open(layout, passages) == layout.cell_count - 1) == is_tree(survey, passages)

  count_steps(layout, survey, passages, layout.cell_count)
  count_more(
    layout.borders,
    ((a, b)) => passages.joins(a, b),
    ((a, b)) => is_stepped_over(survey, layout.cell_count, a, b),
  )
}

// A looser test counts at least as many pairs, and the same number only if it agrees on them all.
proof fn count_more(pairs: [Pair], loose: fn(Pair) -> Bool, strict: fn(Pair) -> Bool) {
  require every pair in pairs {
    if strict(pair) { loose(pair) }
  }

  claim pairs.count(loose) >= pairs.count(strict)
  claim (pairs.count(loose) == pairs.count(strict))
    == every pair in pairs { loose(pair) == strict(pair) }
  decreases pairs.size

  if pairs.size > 0 { count_more(pairs[..pairs.size - 1], loose, strict) }
}

// Counting some of a cell's exits is the same as counting among all cells, so their order can't
// matter.
pub proof fn count_exits(passages: Passages, cell: Int, is_counted: fn(Int) -> Bool) {
  require 0 <= cell < passages.exits.size
  require every other in 0..passages.exits.size {
    if is_counted(other) { passages.joins(cell, other) }
  }

  claim passages.exits[cell].count(is_counted)
    == range_list(0, passages.exits.size).count(is_counted)

  (exits, cells) = (passages.exits[cell], range_list(0, passages.exits.size))
  count_among(exits, passages.exits.size, is_counted)

  // Only exits are counted, so asking that of each cell changes nothing.
  count_same(cells, is_counted, other => exits.has(other) and is_counted(other))
}

proof fn count_among(cells: [Int], size: Int, is_counted: fn(Int) -> Bool) {
  require has_no_repeats(cells), every cell in cells { 0 <= cell < size }
  claim cells.count(is_counted)
    == range_list(0, size).count(cell => cells.has(cell) and is_counted(cell))
  decreases cells.size

  if cells.size > 0 {
    (rest, last) = (cells[..cells.size - 1], cells[cells.size - 1])
    count_among(rest, size, is_counted)
    count_differs_at(
      range_list(0, size),
      last,
      cell => cells.has(cell) and is_counted(cell),
      cell => rest.has(cell) and is_counted(cell),
    )
  }
}
