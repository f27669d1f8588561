// The regions that a style joins up, and the ways between them.

import graph { Network }

// Each border is the pair of regions on its two sides, and is numbered by its position.
pub fn network_of(region_count: Size, borders: [(Int, Int)]) -> Network {
  Network.undirected(region_count, borders) else panic("a layout always fits in a network")
}

// A way out of a region.
pub data Step { border: u32, to: u32 }

// A bridge is a border that's the only way between its two sides, and the bridges divide the
// regions into zones. This returns each region's zone, which is named by one of the regions in it.
// The borders have to connect all of the regions.
pub fn label_zones(network: Network) -> List<Int> {
  require network.graph.node_count >= 1

  order = network.graph.postorder([0])
  var ranks = List.filled(order.size, 0)
  for rank, region in order { ranks[region] = rank }

  // In a depth-first search, each border joins a region to an ancestor, which has a higher rank.
  // The lowest of those is its parent. `ways_up` counts the borders that lead out of a region's
  // subtree.
  var ways_up = List.filled(order.size, 0), parents = List.filled(order.size, 0)
  for rank, region in order[..order.size - 1] {
    var parent_rank = order.size
    for other in network.successors(region) {
      if ranks[other] > rank {
        ways_up[region] += 1
        parent_rank = min(parent_rank, ranks[other])
      } else {
        ways_up[region] -= 1
      }
    }

    parents[region] = order[parent_rank]
    ways_up[parents[region]] += ways_up[region]
  }

  var zones = List.filled_by(order.size, region => region)
  for region in reverse order {
    if ways_up[region] > 1 { zones[region] = zones[parents[region]] }
  }

  zones
}
