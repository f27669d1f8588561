// The ways to carve. Each joins up some regions, by choosing which of the borders between them to
// open. A region is one cell, or several that fixed passages have already joined, so two regions
// may share many borders.

import graph { Network, UnionFind }
import random { Rng }

pub type Style =
  // Goes on until it's stuck, and then backs up. It makes long winding routes, and few dead ends.
  | backtracking
  // Wilson's algorithm, with which every possible maze is equally likely.
  | loop_erased_walk
  // Kruskal's algorithm, which opens borders in a random order. It makes many short dead ends.
  | merging

// Each border is the pair of regions on its two sides. This returns the positions of the borders to
// open, so that one route joins any two regions. The borders have to connect all of the regions.
pub fn choose_borders(
  style: Style,
  region_count: Size,
  borders: [(Int, Int)],
  edit rng: Rng,
) -> List<Int> {
  match style {
    :backtracking => backtrack(network_of(region_count, borders), edit rng)
    :loop_erased_walk => walk(network_of(region_count, borders), edit rng)
    :merging => merge(borders, edit rng)
  }
}

fn network_of(region_count: Size, borders: [(Int, Int)]) -> Network {
  Network.undirected(region_count, borders) else panic("a layout always fits in a network")
}

// A way out of a region.
type Step { border: u32, to: u32 }

fn backtrack(network: Network, edit rng: Rng) -> List<Int> {
  var is_visited = List.filled(network.graph.node_count, false), opened = List<Int>()

  // The steps from the latest region are on top, so popping past them is what backs up. No step is
  // looked at twice, however often the search comes back to a region with many borders.
  var untried = List<Step>(), region = rng.below(is_visited.size)
  loop {
    is_visited[region] = true
    first = untried.size
    for index, to in network.successors(region) {
      if not is_visited[to] {
        untried.push(Step { border: network.out_edges(region)[index], to })
      }
    }

    rng.shuffle(edit untried[first..])
    step = pop_unvisited(edit untried, is_visited) else return opened
    opened.push(step.border)
    region = step.to
  }
}

fn pop_unvisited(edit untried: List<Step>, is_visited: [Bool]) -> Step? {
  while untried.pop() is some(step) {
    if not is_visited[step.to] { return step }
  }

  none
}

fn walk(network: Network, edit rng: Rng) -> List<Int> {
  region_count = network.graph.node_count
  var is_carved = List.filled(region_count, false), opened = List<Int>()
  is_carved[rng.below(region_count)] = true

  // A walk only remembers the last way that it left each region, which erases its loops.
  var last_way_out = List.filled(region_count, 0)
  for start in 0..region_count {
    var region = start
    while not is_carved[region] {
      last_way_out[region] = rng.below(network.successors(region).size)
      region = network.successors(region)[last_way_out[region]]
    }

    region = start
    while not is_carved[region] {
      is_carved[region] = true
      opened.push(network.out_edges(region)[last_way_out[region]])
      region = network.successors(region)[last_way_out[region]]
    }
  }

  opened
}

fn merge(borders: [(Int, Int)], edit rng: Rng) -> List<Int> {
  var order = List.filled_by(borders.size, position => position)
  rng.shuffle(edit order)

  var merged = UnionFind.new(), opened = List<Int>()
  for position in order {
    (a, b) = borders[position]
    if merged.union(a, b) { opened.push(position) }
  }

  opened
}
