// Loop-erased walking, which is Wilson's algorithm.
//
// A plain random walk takes about n * n steps to get n cells along a narrow way. This one leaves
// out wandering that would only be erased, so every maze is still equally likely.

import graph { Network }
import random { Rng }
import ./regions { label_zones, network_of }

// Returns the positions of the borders to open. Every maze has all of the bridges, so no walk needs
// to cross one, and each zone is carved by itself.
pub fn walk(region_count: Size, borders: [(Int, Int)], edit rng: Rng) -> List<Int> {
  zones = label_zones(network_of(region_count, borders))
  var bridges = List<Int>(), inner = List<Int>()
  for position, (a, b) in borders {
    if zones[a] == zones[b] { inner.push(position) } else { bridges.push(position) }
  }

  network = network_of(region_count, inner.map(position => borders[position]))
  bridges + walk_zones(network, zones, edit rng).map(border => inner[border])
}

fn walk_zones(network: Network, zones: [Int], edit rng: Rng) -> List<Int> {
  var is_carved = choose_roots(zones, edit rng), opened = List<Int>()

  // A walk only remembers the last way that it left each region, which erases its loops.
  var last_way_out = List.filled(zones.size, 0)
  for start in 0..zones.size {
    var region = start
    while not is_carved[region] {
      last_way_out[region] = rng.below(network.successors(region).size)
      region = network.successors(region)[last_way_out[region]]
    }

    region = start
    while not is_carved[region] {
      is_carved[region] = true
      opened.push(network.out_edges(region)[last_way_out[region]])
      region = network.successors(region)[last_way_out[region]]
    }
  }

  opened
}

// Flags a random region of each zone, for its first walk to end at.
fn choose_roots(zones: [Int], edit rng: Rng) -> List<Bool> {
  var roots = List.filled_by(zones.size, zone => zone), seen = List.filled(zones.size, 0)
  for region, zone in zones {
    seen[zone] += 1
    if rng.below(seen[zone]) == 0 { roots[zone] = region }
  }

  List.filled_by(zones.size, region => roots[zones[region]] == region)
}
