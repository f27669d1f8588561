// The walls and passages that an author fixes beforehand, and the reasons to refuse them.

import graph { UnionFind }
import ./layout { Cell, Layout, Pair, lists, ordered }
import ./passages { Passages }
import ./survey { Survey }

pub data Fixed { walls: List<Pair> = [], passages: List<Pair> = [] }

// Why no maze can meet a request. If there are several reasons, this is the first that's listed
// here. Apart from a loop, each list is in ascending order and has no repeats.
pub type Refusal =
  // A wall or a passage names these cells, which the layout doesn't have.
  | unknown_cells(List<Cell>)
  // A wall or a passage is fixed between these cells, which don't touch.
  | not_touching(List<Pair>)
  // These borders are fixed both ways.
  | wall_and_passage(List<Pair>)
  // Fixed passages lead from each of these cells to the next, and from the last back to the first.
  | passage_loop(List<Cell>)
  | cut_off(CutOff)

// The layout falls into parts that no passage can join. `cells` is all but the largest part, and
// `walls` has the fixed walls between parts, which is none if the parts don't touch at all.
pub data CutOff { cells: List<Cell>, walls: List<Pair> }

// Returns the cells that are responsible, in ascending order.
pub fn Refusal.cells(self) -> List<Cell> {
  match self {
    :unknown_cells(cells) | :passage_loop(cells) => distinct(cells)
    :not_touching(pairs) | :wall_and_passage(pairs) => distinct(cells_of(pairs))
    :cut_off(cut_off) => cut_off.cells
  }
}

pub Refusal is Shown {
  fn text(self) -> Text {
    match self {
      :unknown_cells(cells) => "the layout doesn't have these cells: {listed(cells)}"
      :not_touching(pairs) => "these cells don't touch: {listed(pairs)}"
      :wall_and_passage(pairs) => "these are fixed as both wall and passage: {listed(pairs)}"
      :passage_loop(cells) => "fixed passages form a loop through these cells: {listed(cells)}"
      :cut_off(cut_off) => "these cells are cut off from the rest: {listed(cut_off.cells)}"
    }
  }
}

// Half of a large maze may be cut off, and a message shouldn't list it all.
const most_listed = 12

fn listed<T: Shown>(items: [T]) -> Text {
  first = items.first_items(most_listed).map(item => "{item}").join(", ")
  if items.size > most_listed { "{first} and {items.size - most_listed} more" } else { first }
}

// Whether a passage may join two cells: they touch, and no wall is fixed between them.
pub spec fn Fixed.allows(self, layout: Layout, a: Int, b: Int) -> Bool {
  lists(layout.borders, a, b) and not lists(@walls, a, b)
}

// Returns the borders that aren't fixed walls.
pub fn Fixed.openable(self, layout: Layout) -> List<Pair> {
  claim every (a, b) in result { @allows(layout, a, b) }

  walls = Set.of(@walls.map(((a, b)) => ordered(a, b)))
  layout.borders.filter(border => not walls.has(border))
}

// Fails unless some maze on this layout keeps all of the walls and passages.
pub fn Fixed.check(self, layout: Layout) fails Refusal {
  claim if succeeds {
    every (a, b) in @passages { @allows(layout, a, b) }
  }

  walls = distinct(@walls.map(((a, b)) => ordered(a, b)))
  passages = distinct(@passages.map(((a, b)) => ordered(a, b)))
  all = walls + passages

  unknown = cells_of(all).filter(cell => not layout.has(cell))
  if not unknown.is_empty() { fail :unknown_cells(distinct(unknown)) }

  apart = all.filter(((a, b)) => not layout.touches(a, b))
  if not apart.is_empty() { fail :not_touching(distinct(apart)) }
  prove every (a, b) in @passages { lists(layout.borders, a, b) }

  wall_set = Set.of(walls)
  both = passages.filter(passage => wall_set.has(passage))
  if not both.is_empty() { fail :wall_and_passage(both) }

  if find_loop(layout, passages) is some(cells) { fail :passage_loop(cells) }
  if find_cut_off(layout, @openable(layout), walls) is some(cut_off) { fail :cut_off(cut_off) }
}

fn find_loop(layout: Layout, passages: [Pair]) -> List<Cell>? {
  var joined = UnionFind.new()
  for position, (a, b) in passages {
    if joined.union(a, b) { continue }

    // The earlier passages already lead from a to b.
    var earlier = Passages.closed(layout.cell_count)
    for (from, to) in passages[..position] { earlier.open(from, to) }
    return Survey.of(earlier, b).route_from(a)
  }

  none
}

fn find_cut_off(layout: Layout, openable: [Pair], walls: [Pair]) -> CutOff? {
  var joined = UnionFind.new()
  for (a, b) in openable { _ = joined.union(a, b) }

  // A part is named by its lowest cell.
  parts = joined.labels(layout.cell_count)
  var sizes = List.filled(layout.cell_count, 0), largest = 0
  for part in parts { sizes[part] += 1 }
  for part, size in sizes {
    if size > sizes[largest] { largest = part }
  }

  if sizes[largest] == layout.cell_count { return none }
  CutOff {
    cells: List.filled_by(layout.cell_count, cell => cell).filter(cell => parts[cell] != largest),
    walls: walls.filter(((a, b)) => parts[a] != parts[b]),
  }
}

fn cells_of(pairs: [Pair]) -> List<Cell> { pairs.flat_map(((a, b)) => [a, b]) }

fn distinct<T: Ordered + Equal + Copy + Owned>(take items: List<T>) -> List<T> {
  claim every item in old items { result.has(item) }

  items.sort()
  items.dedup()
  items
}
