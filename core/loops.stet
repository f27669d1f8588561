// Removes dead ends, by opening walls.

import random { Rng }
import ./counting { count_open, opening_adds_one }
import ./fixed { Fixed }
import ./layout { Cell, Layout, Pair, lists }
import ./passages { Passages }
import ./shortcuts { Shortcuts, opening_keeps_solution }
import ./solution { Solution, has_no_new_way }

// Opens some walls that aren't fixed, each at a dead end, and returns how many. It stops after
// `max_loops`, or once no more than `leave` dead ends are left. If a solution is to be `kept`, it
// opens no wall that would give a new way that's as short or shorter.
pub fn open_dead_ends(
  edit passages: Passages,
  layout: Layout,
  fixed: Fixed,
  max_loops: Size,
  leave: Size,
  kept: Solution?,
  edit rng: Rng,
) -> Size {
  claim result <= max_loops and passages.exits.size == old passages.exits.size
  claim count_open(layout, passages) == count_open(layout, old passages) + result
  claim if kept is some(solution) { has_no_new_way(solution, old passages, passages) }
  claim if result == 0 { passages == old passages }
  claim every a: Cell {
    every b: Cell {
      if (old passages).joins(a, b) {
        passages.joins(a, b)
      } else if passages.joins(a, b) {
        fixed.allows(layout, a, b)
      }
    }
  }

  ways_out = ways_out_of_dead_ends(passages, fixed.openable(layout))
  var dead_ends = passages.dead_ends(), opened = 0
  var remaining = dead_ends.size

  // A corridor's updates cost about the square of the margin, which is here as much as one survey.
  var shortcuts = kept.map(solution => Shortcuts.of(passages, solution, layout.cell_count.isqrt()))
  rng.shuffle(edit dead_ends)
  for cell in dead_ends {
    // `opened` counts the passages that are new, and no passage has been shut.
    invariant count_open(layout, passages) == count_open(layout, old passages) + opened
    invariant every a: Cell {
      every b: Cell {
        if (old passages).joins(a, b) { passages.joins(a, b) }
      }
    }

    // No loop so far has spoiled the solution, and `shortcuts` knows about all of them.
    invariant if kept is some(solution) {
      has_no_new_way(solution, old passages, passages)
        and shortcuts is some(known)
        and known.describes(passages, solution)
    }

    invariant (shortcuts is none) == (kept is none)

    if opened == max_loops or remaining <= leave { break }
    if not passages.is_dead_end(cell) { continue }

    if kept is some(solution) and edit shortcuts is some(known) {
      known.resolve(passages, solution, cell, ways_out[cell])
    }

    // Loops only bring cells nearer, so a dead end that has no choices now never will have.
    choices = harmless_ways_out(shortcuts, cell, ways_out[cell])
    if choices.is_empty() { continue }

    other = choose_way_out(passages, choices, edit rng)
    remaining -= if passages.is_dead_end(other) { 2 } else { 1 }

    // The cell's one passage is the one that it began with, so this wall is still shut.
    prove not passages.joins(cell, other) by {
      only_exit = (old passages).exits[cell][0]
      prove (old passages).joins(cell, only_exit) and other != only_exit
    }

    spec before = passages
    passages.open(cell, other)
    proof opening_adds_one(layout, before, passages, cell, other)
    prove if kept is some(solution) { has_no_new_way(solution, before, passages) } by {
      if kept is some(solution) and shortcuts is some(known) {
        opening_keeps_solution(known, solution, before, passages, cell, other)
      }
    }

    if edit shortcuts is some(known) { known.update(passages, cell, other) }
    opened += 1
  }

  opened
}

// For each dead end, lists the cells that are behind a wall which may be opened. Such a list is
// right for as long as its cell is a dead end.
fn ways_out_of_dead_ends(passages: Passages, openable: [Pair]) -> List<List<Cell>> {
  claim result.size == passages.exits.size
  claim every cell, others in result {
    every other in others {
      lists(openable, cell, other)
        and passages.is_dead_end(cell)
        and not passages.joins(cell, other)
    }
  }

  var ways_out = List.filled(passages.exits.size, List<Cell>())
  for (a, b) in openable {
    if passages.is_dead_end(a) and not passages.is_open(a, b) { ways_out[a].push(b) }
    if passages.is_dead_end(b) and not passages.is_open(a, b) { ways_out[b].push(a) }
  }

  ways_out
}

fn harmless_ways_out(shortcuts: Shortcuts?, cell: Cell, ways_out: [Cell]) -> List<Cell> {
  claim every other in result {
    ways_out.has(other) and if shortcuts is some(known) { not known.includes(cell, other) }
  }

  ways_out.filter(other => not (shortcuts is some(known) and known.has(cell, other)))
}

// Prefers another dead end, so that one loop removes both.
fn choose_way_out(passages: Passages, ways_out: [Cell], edit rng: Rng) -> Cell {
  require not ways_out.is_empty()
  claim ways_out.has(result)

  dead_ends = ways_out.filter(cell => passages.is_dead_end(cell))
  choices: [Cell] = if dead_ends.is_empty() { ways_out } else { dead_ends }
  choices[rng.below(choices.size)]
}
