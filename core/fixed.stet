// The walls and passages that an author fixes beforehand, and whether a maze can keep them.

import graph { UnionFind }
import ./doors { Doors }
import ./impossible { is_impossible, reason_rules_out_mazes }
import ./layout { Cell, Layout, Pair, borders_except, is_ascending, lists }
import ./parts { find_cut_off, same_walls_cut_off }
import ./passages { Passages }
import ./reasons { explains, is_loop }
import ./refusals { Refusal }
import ./slips { refuse_slips }
import ./survey { Survey }
import ./tidying { tidy }

pub data Fixed { walls: List<Pair> = [], passages: List<Pair> = [] }

// Whether a passage may join two cells: they touch, and no wall is fixed between them.
pub spec fn Fixed.allows(self, layout: Layout, a: Int, b: Int) -> Bool {
  lists(layout.borders, a, b) and not lists(@walls, a, b)
}

// Returns the borders that aren't fixed walls.
pub fn Fixed.openable(self, layout: Layout) -> List<Pair> {
  claim is_ascending(result) and every (a, b) in result { a < b and @allows(layout, a, b) }
  claim every (a, b) in layout.borders { result.has((a, b)) or lists(@walls, a, b) }

  borders_except(layout, @walls)
}

// Fails unless some maze on this layout keeps all of the walls and passages, and can have the
// doors.
pub fn Fixed.check(self, layout: Layout, doors: Doors = Doors {}) fails Refusal {
  claim if succeeds {
    every (a, b) in @passages { @allows(layout, a, b) }
  }

  claim if succeeds {
    every (a, b) in @walls { lists(layout.borders, a, b) }
  }

  claim if succeeds { doors.fit(layout) }
  claim if fails refusal { explains(refusal, layout, self, doors) }
  claim if fails { is_impossible(layout, self, doors) }

  proof reason_rules_out_mazes(layout, self, doors)
  (walls, passages) = (tidy(@walls), tidy(@passages))
  refuse_slips(layout, walls, passages, doors)
  if find_loop(layout, passages) is some(cells) { fail :passage_loop(cells) }
  if find_cut_off(layout, walls) is some(cut_off) {
    proof same_walls_cut_off(layout, walls, @walls, cut_off)
    fail :cut_off(cut_off)
  }

  if doors.entrances is some([]) { fail :no_entrance }
  if doors.exits is some([]) { fail :no_exit }
}

fn find_loop(layout: Layout, passages: [Pair]) -> List<Cell>? {
  proved require is_ascending(passages), every (a, b) in passages { a < b }
  claim if result is some(cells) { is_loop(passages, cells) }

  var joined = UnionFind.new()
  for position, (a, b) in passages {
    if joined.union(a, b) { continue }

    // The earlier passages already lead from a to b.
    earlier = Passages.of(layout.cell_count, passages[..position])
    prove not earlier.joins(a, b)
    return Survey.of(earlier, b).route_from(a)
  }

  none
}
