// Removes dead ends, by opening walls.

import random { Rng }
import ./counting { count_open, opening_adds_one }
import ./fixed { Fixed }
import ./keeping { Keeper }
import ./layout { Cell, Layout, Pair, lists }
import ./passages { Passages }

// Opens some walls that aren't fixed, each at a dead end, and returns how many. It stops after
// `max_loops`, or once no more than `leave` dead ends are left. It only opens walls that `keeper`
// allows.
pub fn open_dead_ends(
  edit passages: Passages,
  layout: Layout,
  fixed: Fixed,
  max_loops: Size,
  leave: Size,
  take keeper: Keeper,
  edit rng: Rng,
) -> Size {
  proved require keeper.describes(passages)
  claim result <= max_loops and passages.includes(old passages)
  claim count_open(layout, passages) == count_open(layout, old passages) + result
  claim (old keeper).accepts(old passages, passages)
  claim if result == 0 { passages == old passages }
  claim every a: Cell {
    every b: Cell {
      if passages.joins(a, b) and not (old passages).joins(a, b) { fixed.allows(layout, a, b) }
    }
  }

  ways_out = ways_out_of_dead_ends(passages, fixed.openable(layout))
  var dead_ends = passages.dead_ends(), opened = 0
  var remaining = dead_ends.size
  rng.shuffle(edit dead_ends)
  for cell in dead_ends {
    // `opened` counts the passages that are new.
    invariant count_open(layout, passages) == count_open(layout, old passages) + opened

    // No passage has been shut.
    invariant passages.includes(old passages)

    // No loop so far has spoiled what's kept.
    invariant keeper.kept() == (old keeper).kept() and keeper.accepts(old passages, passages)

    // `keeper` knows about all of those loops.
    invariant keeper.describes(passages)

    if opened == max_loops or remaining <= leave { break }
    if not passages.is_dead_end(cell) { continue }

    // Loops only bring cells nearer, so a dead end that has no choices now never will have.
    choices = keeper.allowed_among(passages, cell, ways_out[cell])
    if choices.is_empty() { continue }

    other = choose_way_out(passages, choices, edit rng)
    remaining -= if passages.is_dead_end(other) { 2 } else { 1 }

    // The cell's one passage is the one that it began with, so this wall is still shut.
    prove not passages.joins(cell, other) by {
      only_exit = (old passages).exits[cell][0]
      prove (old passages).joins(cell, only_exit) and other != only_exit
    }

    spec before = passages
    keeper.open(edit passages, cell, other)
    proof opening_adds_one(layout, before, passages, cell, other)
    opened += 1
  }

  opened
}

// For each dead end, lists the cells that are behind a wall which may be opened. Such a list is
// right for as long as its cell is a dead end.
fn ways_out_of_dead_ends(passages: Passages, openable: [Pair]) -> List<List<Cell>> {
  claim result.size == passages.exits.size
  claim every cell, others in result {
    every other in others {
      lists(openable, cell, other)
        and passages.is_dead_end(cell)
        and not passages.joins(cell, other)
    }
  }

  var ways_out = List.filled(passages.exits.size, List<Cell>())
  for (a, b) in openable {
    if passages.is_dead_end(a) and not passages.is_open(a, b) { ways_out[a].push(b) }
    if passages.is_dead_end(b) and not passages.is_open(a, b) { ways_out[b].push(a) }
  }

  ways_out
}

// Prefers another dead end, so that one loop removes both.
fn choose_way_out(passages: Passages, ways_out: [Cell], edit rng: Rng) -> Cell {
  require not ways_out.is_empty()
  claim ways_out.has(result)

  dead_ends = ways_out.filter(cell => passages.is_dead_end(cell))
  choices: [Cell] = if dead_ends.is_empty() { ways_out } else { dead_ends }
  choices[rng.below(choices.size)]
}
