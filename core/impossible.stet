// Proofs that no maze can meet a request that's refused. None of this is compiled.

import ./doors { Doors }
import ./fixed { Fixed }
import ./layout { Layout, lists, mentions }
import ./passages { Passages }
import ./reasons { are_parted, explains, is_all_but, is_loop, is_sealed }
import ./refusals { Refusal }
import ./routes { Trail, has_one_route, is_perfect, is_route, is_walk }

// Whether these passages are a loopless maze on the layout, with all that's fixed. A wall is a
// border that's shut, so no maze has one between cells that don't touch.
pub spec fn meets(passages: Passages, layout: Layout, fixed: Fixed) -> Bool {
  passages.exits.size == layout.cell_count
    and is_perfect(passages)
    and (every (a, b) in fixed.walls { lists(layout.borders, a, b) and not passages.joins(a, b) })
    and (every (a, b) in fixed.passages { passages.joins(a, b) })
    and passages.fit(layout)
}

// Whether the doors can't be had, or no set of passages at all meets the request, however it was
// made.
pub spec fn is_impossible(layout: Layout, fixed: Fixed, doors: Doors) -> Bool {
  not doors.fit(layout) or every passages: Passages { not meets(passages, layout, fixed) }
}

// The way round a loop is one route between its ends, and the passage that closes it is another.
proof fn has_no_loop(passages: Passages, layout: Layout, fixed: Fixed, cells: [Int]) {
  require meets(passages, layout, fixed)
  claim not is_loop(fixed.passages, cells)

  if is_loop(fixed.passages, cells) {
    (first, last) = (cells[0], cells[cells.size - 1])
    long_way = Trail { cells }
    short_way = Trail { cells: [first, last] }
    prove passages.joins(first, last)
    prove every at in 1..cells.size { passages.joins(cells[at - 1], cells[at]) }
    prove is_route(passages, long_way.cells, first, last)
    prove is_route(passages, short_way.cells, first, last)
    prove has_one_route(passages, first, last)
  }
}

proof fn walk_stays_inside(
  passages: Passages,
  layout: Layout,
  fixed: Fixed,
  group: [Int],
  cells: [Int],
  from: Int,
  to: Int,
) {
  require meets(passages, layout, fixed), is_sealed(layout, fixed.walls, group)
  require is_walk(passages, cells, from, to)
  claim group.has(from) == group.has(to)
  decreases cells.size

  if cells.size > 1 {
    prove lists(layout.borders, from, cells[1]) and not lists(fixed.walls, from, cells[1])
    walk_stays_inside(passages, layout, fixed, group, cells[1..], cells[1], to)
  }
}

// A route joins any two cells of a maze, and it can't leave a sealed group.
proof fn parts_no_cells(passages: Passages, layout: Layout, fixed: Fixed, a: Int, b: Int) {
  require meets(passages, layout, fixed), 0 <= a < layout.cell_count, 0 <= b < layout.cell_count
  claim not are_parted(layout, fixed.walls, a, b)

  prove every group: Trail {
    every route: Trail {
      if is_sealed(layout, fixed.walls, group.cells) and is_route(passages, route.cells, a, b) {
        group.cells.has(a) == group.cells.has(b)
      }
    }
  } by {
    walk_stays_inside(passages, layout, fixed, group.cells, route.cells, a, b)
  }
}

proof fn has_no_reason(
  passages: Passages,
  layout: Layout,
  fixed: Fixed,
  doors: Doors,
  refusal: Refusal,
) {
  require meets(passages, layout, fixed), doors.fit(layout)
  claim not explains(refusal, layout, fixed, doors)

  if explains(refusal, layout, fixed, doors) {
    match refusal {
      :unknown_cells(cells) => {
        prove mentions(fixed.walls, cells[0])
          or mentions(fixed.passages, cells[0])
          or doors.mentions(cells[0])
      }
      :not_touching(pairs) | :wall_and_passage(pairs) => {
        prove lists(pairs, pairs[0].0, pairs[0].1)
      }
      :passage_loop(cells) => has_no_loop(passages, layout, fixed, cells)
      :cut_off(cut_off) => {
        prove every main in 0..layout.cell_count {
          not is_all_but(layout, fixed.walls, cut_off.cells, main)
        } by {
          parts_no_cells(passages, layout, fixed, main, cut_off.cells[0])
        }
      }
      :no_entrance | :no_exit => {}
    }
  }
}

// Any reason that's true of a request rules out every maze.
pub proof fn reason_rules_out_mazes(layout: Layout, fixed: Fixed, doors: Doors) {
  claim every refusal: Refusal {
    if explains(refusal, layout, fixed, doors) { is_impossible(layout, fixed, doors) }
  } by {
    prove every passages: Passages {
      if meets(passages, layout, fixed) and doors.fit(layout) {
        not explains(refusal, layout, fixed, doors)
      }
    } by {
      has_no_reason(passages, layout, fixed, doors, refusal)
    }
  }
}
