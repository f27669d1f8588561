// The ways to carve. Each joins up some regions, by choosing which of the borders between them to
// open. A region is one cell, or several that fixed passages have already joined, so two regions
// may share many borders.

import graph { Network, UnionFind }
import random { Rng }
import ./regions { Step, network_of }
import ./walking { walk }

pub type Style =
  // Goes on until it's stuck, and then backs up. It makes long winding routes, and few dead ends.
  | backtracking
  // Wilson's algorithm, with which every possible maze is equally likely.
  | loop_erased_walk
  // Kruskal's algorithm, which opens borders in a random order. It makes many short dead ends.
  | merging

// Each border is the pair of regions on its two sides. This returns the positions of the borders to
// open, so that one route joins any two regions. The borders have to connect all of the regions.
pub fn choose_borders(
  style: Style,
  region_count: Size,
  borders: [(Int, Int)],
  edit rng: Rng,
) -> List<Int> {
  match style {
    :backtracking => backtrack(network_of(region_count, borders), edit rng)
    :loop_erased_walk => walk(region_count, borders, edit rng)
    :merging => merge(borders, edit rng)
  }
}

fn backtrack(network: Network, edit rng: Rng) -> List<Int> {
  var is_visited = List.filled(network.graph.node_count, false), opened = List<Int>()

  // The steps from the latest region are on top, so popping past them is what backs up. No step is
  // looked at twice, however often the search comes back to a region with many borders.
  var untried = List<Step>(), region = rng.below(is_visited.size)
  loop {
    is_visited[region] = true
    first = untried.size
    for index, to in network.successors(region) {
      if not is_visited[to] {
        untried.push(Step { border: network.out_edges(region)[index], to })
      }
    }

    rng.shuffle(edit untried[first..])
    step = pop_unvisited(edit untried, is_visited) else return opened
    opened.push(step.border)
    region = step.to
  }
}

fn pop_unvisited(edit untried: List<Step>, is_visited: [Bool]) -> Step? {
  while untried.pop() is some(step) {
    if not is_visited[step.to] { return step }
  }

  none
}

fn merge(borders: [(Int, Int)], edit rng: Rng) -> List<Int> {
  var order = List.filled_by(borders.size, position => position)
  rng.shuffle(edit order)

  var merged = UnionFind.new(), opened = List<Int>()
  for position in order {
    (a, b) = borders[position]
    if merged.union(a, b) { opened.push(position) }
  }

  opened
}
