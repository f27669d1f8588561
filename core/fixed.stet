// The walls and passages that an author fixes beforehand, and the reasons to refuse them.

import graph { UnionFind }
import ./doors { Doors }
import ./impossible { is_impossible, reason_rules_out_mazes }
import ./layout { Cell, Layout, Pair, is_ascending, lists, mentions, ordered }
import ./passages { Passages }
import ./reasons {
  are_parted, explains, is_all_but, is_cut_off, is_in_largest_part, is_loop, is_sealed, part_size,
}
import ./routes { Trail }
import ./survey { Survey }

pub data Fixed { walls: List<Pair> = [], passages: List<Pair> = [] }

// Why no maze can meet a request. If there are several reasons, this is the first that's listed
// here. Apart from a loop, each list is in ascending order and has no repeats.
pub type Refusal =
  // A wall, a passage, a list of doors or a room names these cells, which the layout doesn't have.
  | unknown_cells(List<Cell>)
  // A wall or a passage is fixed between these cells, which don't touch.
  | not_touching(List<Pair>)
  // These borders are fixed both ways.
  | wall_and_passage(List<Pair>)
  // Fixed passages lead from each of these cells to the next, and from the last back to the first.
  | passage_loop(List<Cell>)
  | cut_off(CutOff)
  // The list of entrances is empty.
  | no_entrance
  // The list of exits is empty.
  | no_exit

// The layout falls into parts that no passage can join. `cells` is all but the largest part, and
// `walls` has the fixed walls between parts, which is none if the parts don't touch at all. In a
// maze that's being restored, every border that isn't a passage counts as one of those walls.
pub data CutOff { cells: List<Cell>, walls: List<Pair> }

// Returns the cells that are responsible, in ascending order.
pub fn Refusal.cells(self) -> List<Cell> {
  claim every cell: Cell {
    result.has(cell) == match self {
      :unknown_cells(cells) | :passage_loop(cells) => cells.has(cell)
      :not_touching(pairs) | :wall_and_passage(pairs) => mentions(pairs, cell)
      :cut_off(cut_off) => cut_off.cells.has(cell)
      :no_entrance | :no_exit => false
    }
  }

  match self {
    :unknown_cells(cells) | :passage_loop(cells) => distinct(cells)
    :not_touching(pairs) | :wall_and_passage(pairs) => distinct(cells_of(pairs))
    :cut_off(cut_off) => cut_off.cells
    :no_entrance | :no_exit => []
  }
}

pub Refusal is Shown {
  fn text(self) -> Text {
    match self {
      :unknown_cells(cells) => "the layout doesn't have these cells: {listed(cells)}"
      :not_touching(pairs) => "these cells don't touch: {listed(pairs)}"
      :wall_and_passage(pairs) => "these are fixed as both wall and passage: {listed(pairs)}"
      :passage_loop(cells) => "fixed passages form a loop through these cells: {listed(cells)}"
      :cut_off(cut_off) => "these cells are cut off from the rest: {listed(cut_off.cells)}"
      :no_entrance => "no cell is allowed as the entrance"
      :no_exit => "no cell is allowed as the exit"
    }
  }
}

// Half of a large maze may be cut off, and a message shouldn't list it all.
const most_listed = 12

fn listed<T: Shown>(items: [T]) -> Text {
  first = items.first_items(most_listed).map(item => "{item}").join(", ")
  if items.size > most_listed { "{first} and {items.size - most_listed} more" } else { first }
}

// Whether a passage may join two cells: they touch, and no wall is fixed between them.
pub spec fn Fixed.allows(self, layout: Layout, a: Int, b: Int) -> Bool {
  lists(layout.borders, a, b) and not lists(@walls, a, b)
}

// Returns the borders that aren't fixed walls.
pub fn Fixed.openable(self, layout: Layout) -> List<Pair> {
  claim is_ascending(result) and every (a, b) in result { a < b and @allows(layout, a, b) }
  claim every (a, b) in layout.borders { result.has((a, b)) or lists(@walls, a, b) }

  walls = Set.of(@walls.map(((a, b)) => ordered(a, b)))
  layout.borders.filter(border => not walls.has(border))
}

// Fails unless some maze on this layout keeps all of the walls and passages, and can have the
// doors.
pub fn Fixed.check(self, layout: Layout, doors: Doors = Doors {}) fails Refusal {
  claim if succeeds {
    every (a, b) in @passages { @allows(layout, a, b) }
  }

  claim if succeeds {
    every (a, b) in @walls { lists(layout.borders, a, b) }
  }

  claim if succeeds { doors.fit(layout) }
  claim if fails refusal { explains(refusal, layout, self, doors) }
  claim if fails { is_impossible(layout, self, doors) }

  proof reason_rules_out_mazes(layout, self, doors)
  (walls, passages) = check_pairs(layout, self, doors)
  if find_loop(layout, passages) is some(cells) { fail :passage_loop(cells) }
  if find_cut_off(layout, self, walls) is some(cut_off) { fail :cut_off(cut_off) }
  if doors.entrances is some([]) { fail :no_entrance }
  if doors.exits is some([]) { fail :no_exit }
}

// Fails unless every cell exists, every pair touches, and none is both a wall and a passage.
// Returns the walls and the passages, tidied.
pub fn check_pairs(layout: Layout, fixed: Fixed, doors: Doors) -> (List<Pair>, List<Pair>)
    fails Refusal {
  claim if fails refusal {
    explains(refusal, layout, fixed, doors)
      and refusal is :unknown_cells(_) | :not_touching(_) | :wall_and_passage(_)
  }

  walls = tidy(fixed.walls)
  passages = tidy(fixed.passages)

  unknown = find_unknown(layout, walls, passages, doors)
  if not unknown.is_empty() { fail :unknown_cells(unknown) }

  apart = find_apart(layout, walls, passages)
  if not apart.is_empty() { fail :not_touching(apart) }

  both = find_both(walls, passages)
  if not both.is_empty() { fail :wall_and_passage(both) }

  (walls, passages)
}

// Returns each pair once, with its lower cell first, in ascending order.
fn tidy(pairs: [Pair]) -> List<Pair> {
  claim is_ascending(result) and every (a, b) in result { a <= b }
  claim every a: Cell {
    every b: Cell { lists(result, a, b) == lists(pairs, a, b) }
  }

  claim every cell: Cell { mentions(result, cell) == mentions(pairs, cell) }

  distinct(pairs.map(((a, b)) => ordered(a, b)))
}

fn find_unknown(layout: Layout, walls: [Pair], passages: [Pair], doors: Doors) -> List<Cell> {
  claim every cell: Cell {
    result.has(cell)
      == ((mentions(walls, cell) or mentions(passages, cell) or doors.mentions(cell))
        and not layout.has(cell))
  }

  unknown_among(layout, cells_of(walls) + cells_of(passages) + doors.listed())
}

// Returns the cells that the layout doesn't have, once each and in ascending order.
pub fn unknown_among(layout: Layout, cells: [Cell]) -> List<Cell> {
  claim every cell: Cell {
    result.has(cell) == (cells.has(cell) and not layout.has(cell))
  }

  distinct(cells.filter(cell => not layout.has(cell)))
}

fn find_apart(layout: Layout, walls: [Pair], passages: [Pair]) -> List<Pair> {
  claim every a: Cell {
    every b: Cell {
      lists(result, a, b)
        == ((lists(walls, a, b) or lists(passages, a, b)) and not lists(layout.borders, a, b))
    }
  }

  distinct((walls + passages).filter(((a, b)) => not layout.touches(a, b)))
}

fn find_both(walls: [Pair], passages: [Pair]) -> List<Pair> {
  proved require (every (a, b) in walls { a <= b }), every (a, b) in passages { a <= b }
  claim every a: Cell {
    every b: Cell {
      lists(result, a, b) == (lists(walls, a, b) and lists(passages, a, b))
    }
  }

  wall_set = Set.of(walls)
  passages.filter(passage => wall_set.has(passage))
}

fn find_loop(layout: Layout, passages: [Pair]) -> List<Cell>? {
  proved require is_ascending(passages), every (a, b) in passages { a < b }
  claim if result is some(cells) { is_loop(passages, cells) }

  var joined = UnionFind.new()
  for position, (a, b) in passages {
    if joined.union(a, b) { continue }

    // The earlier passages already lead from a to b.
    earlier = Passages.of(layout.cell_count, passages[..position])
    prove not earlier.joins(a, b)
    return Survey.of(earlier, b).route_from(a)
  }

  none
}

// `walls` is the fixed walls, once they've been tidied.
pub fn find_cut_off(layout: Layout, fixed: Fixed, walls: [Pair]) -> CutOff? {
  proved require every a: Cell {
    every b: Cell { lists(walls, a, b) == lists(fixed.walls, a, b) }
  }

  claim if result is some(cut_off) { is_cut_off(layout, fixed, cut_off) }

  parts = label_parts(layout, fixed)
  (largest, size) = largest_part(parts)
  if size == layout.cell_count { return none }

  cells = List.filled_by(layout.cell_count, cell => cell).filter(cell => parts[cell] != largest)

  // `main` is a cell of the largest part, and the cells that are named are those parted from it.
  spec main = parts.find_where(part => part == largest) else 0
  prove parts[main] == largest
  prove every cell: Cell {
    cells.has(cell) == (0 <= cell < parts.size and parts[cell] != largest)
  }

  prove cells.size > 0
  prove every cell in 0..parts.size {
    part_size(layout, fixed, cell) == parts.count(part => part == parts[cell])
  }

  prove is_in_largest_part(layout, fixed, main)
  CutOff { cells, walls: walls.filter(((a, b)) => parts[a] != parts[b]) }
}

// Returns the part that has the most cells, and how many. Of equal parts, it's the lowest.
fn largest_part(parts: [Size]) -> (Int, Int) {
  claim result.1 == parts.count(part => part == result.0)
  claim every other in parts { parts.count(part => part == other) <= result.1 }

  var sizes = List.filled(parts.size, 0), largest = 0
  for at, part in parts {
    invariant every other, size in sizes { size == parts[..at].count(each => each == other) }
    invariant every other in parts[..at] { other < sizes.size }

    sizes[part] += 1
  }

  for part, size in sizes {
    invariant every other in 0..part { sizes[other] <= sizes[largest] }

    if size > sizes[largest] { largest = part }
  }

  (largest, sizes[largest])
}

// Returns the part that each cell is in. A part is named by its lowest cell.
fn label_parts(layout: Layout, fixed: Fixed) -> List<Size> {
  claim result.size == layout.cell_count
  claim every a in 0..result.size {
    every b in 0..result.size { (result[a] != result[b]) == are_parted(layout, fixed, a, b) }
  }

  var joined = UnionFind.new()
  openable = fixed.openable(layout)
  for at, (a, b) in openable {
    // Cells have the same label if a border so far joins them, and never if they're parted.
    invariant every (x, y) in openable[..at] {
      joined.smallest_in_set(x) == joined.smallest_in_set(y)
    }

    invariant every group: Trail {
      if is_sealed(layout, fixed, group.cells) {
        every cell: Cell {
          group.cells.has(cell) == group.cells.has(joined.smallest_in_set(cell))
        }
      }
    }

    _ = joined.union(a, b)
  }

  parts = joined.labels(layout.cell_count)

  // The cells that have one label are a sealed group.
  prove every a in 0..parts.size {
    every b in 0..parts.size {
      if parts[a] != parts[b] { are_parted(layout, fixed, a, b) }
    }
  } by {
    group = Trail { cells: range_list(0, parts.size).filter(cell => parts[cell] == parts[a]) }
    prove every cell in 0..parts.size { group.cells.has(cell) == (parts[cell] == parts[a]) }
    prove is_sealed(layout, fixed, group.cells)
  }

  parts
}

fn cells_of(pairs: [Pair]) -> List<Cell> {
  claim every cell: Cell { result.has(cell) == mentions(pairs, cell) }

  pairs.flat_map(((a, b)) => [a, b])
}

fn distinct<T: Ordered + Equal + Copy + Owned>(take items: List<T>) -> List<T> {
  claim every item in old items { result.has(item) }
  claim every item in result { (old items).has(item) }
  claim every at in 0..result.size {
    every earlier in 0..at { result[earlier] < result[at] }
  }

  items.sort()
  items.dedup()
  items
}
