// Puts an author's cells and pairs in order, since they may come in any order and with repeats.

import ./layout { Cell, Pair, are_same_pairs, is_ascending, mentions, ordered }

// Returns each pair once, with its lower cell first, in ascending order.
pub fn tidy(pairs: [Pair]) -> List<Pair> {
  claim is_ascending(result) and every (a, b) in result { a <= b }
  claim are_same_pairs(result, pairs)
  claim every cell: Cell { mentions(result, cell) == mentions(pairs, cell) }

  distinct(pairs.map(((a, b)) => ordered(a, b)))
}

pub fn cells_of(pairs: [Pair]) -> List<Cell> {
  claim every cell: Cell { result.has(cell) == mentions(pairs, cell) }

  pairs.flat_map(((a, b)) => [a, b])
}

pub fn distinct<T: Ordered + Equal + Copy + Owned>(take items: List<T>) -> List<T> {
  claim every item in old items { result.has(item) }
  claim every item in result { (old items).has(item) }
  claim every at in 0..result.size {
    every earlier in 0..at { result[earlier] < result[at] }
  }

  items.sort()
  items.dedup()
  items
}
