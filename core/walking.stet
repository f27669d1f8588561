// Loop-erased walking, which is Wilson's algorithm.
//
// A plain random walk takes about n * n steps to get n cells along a narrow way. This one leaves
// out wandering that would only be erased, so every maze is still equally likely.

import graph { Network }
import random { Rng }
import ./regions { Step, label_zones, network_of }

// Returns the positions of the borders to open. Every maze has all of the bridges, so no walk needs
// to cross one, and each zone is carved by itself.
pub fn walk(region_count: Size, borders: [(Int, Int)], edit rng: Rng) -> List<Int> {
  zones = label_zones(network_of(region_count, borders))
  var bridges = List<Int>(), inner = List<Int>()
  for position, (a, b) in borders {
    if zones[a] == zones[b] { inner.push(position) } else { bridges.push(position) }
  }

  network = network_of(region_count, inner.map(position => borders[position]))
  bridges + walk_zones(network, zones, edit rng).map(border => inner[border])
}

fn walk_zones(network: Network, zones: [Int], edit rng: Rng) -> List<Int> {
  var is_carved = choose_roots(network, zones, edit rng), opened = List<Int>()
  is_junction = List.filled_by(zones.size, region => is_carved[region] or is_fork(network, region))
  corridors = Corridors.new(network, is_junction)

  // A walk only remembers the last way that it left each junction, which erases its loops.
  var last_way_out = List.filled(zones.size, 0)
  for start in 0..zones.size {
    if not is_junction[start] { continue }

    var region = start
    while not is_carved[region] {
      last_way_out[region] = rng.below(network.successors(region).size)
      region = corridors.wander(region, last_way_out[region], edit rng)
    }

    region = start
    while not is_carved[region] {
      is_carved[region] = true
      region = corridors.carve(region, last_way_out[region], edit is_carved, edit opened)
    }
  }

  // Both ends of each corridor that's left are joined already, so any one of its borders stays
  // shut.
  for junction in 0..zones.size {
    if not is_junction[junction] { continue }

    for way, to in network.successors(junction) {
      if is_carved[to] { continue }

      first = opened.size
      _ = corridors.carve(junction, way, edit is_carved, edit opened)
      _ = opened.swap_remove(rng.between(first, opened.size - 1))
    }
  }

  opened
}

// Flags one region of each zone, for its first walk to end at. It's a random fork if there are any,
// since the middle of a long corridor would take a long time to find.
fn choose_roots(network: Network, zones: [Int], edit rng: Rng) -> List<Bool> {
  var roots = List.filled_by(zones.size, zone => zone), forks = List.filled(zones.size, 0)
  for region, zone in zones {
    if not is_fork(network, region) { continue }

    forks[zone] += 1
    if rng.below(forks[zone]) == 0 { roots[zone] = region }
  }

  List.filled_by(zones.size, region => roots[zones[region]] == region)
}

fn is_fork(network: Network, region: Int) -> Bool { network.successors(region).size > 2 }

// A junction is a fork or a root. With the bridges gone, every other region has just two borders,
// so each way out of a junction is a corridor of one or more borders that ends at a junction.
type Corridors {
  network: read Network,
  is_junction: [Bool],
  // Where each way out of a junction leads, in the order of the network's edges.
  ends: List<End> = [],
}

// `length` counts borders.
type End { junction: u32 = 0, length: u32 = 0 }

fn Corridors.new(network: Network, is_junction: [Bool]) -> Corridors {
  var corridors = Corridors { network, is_junction }
  corridors.ends.reserve(network.graph.targets.size)
  for region in 0..is_junction.size {
    for way in 0..network.successors(region).size {
      end = if is_junction[region] { corridors.measure(region, way) } else { End {} }
      corridors.ends.push(end)
    }
  }

  corridors
}

fn Corridors.measure(self, junction: Int, way: Int) -> End {
  var step = @way_out(junction, way), length: u32 = 1
  while not @is_junction[step.to] {
    step = @onward(step)
    length += 1
  }

  End { junction: step.to, length }
}

// Sets off along a corridor, and returns the next junction that a random walk would come to. Its
// chance of getting through n borders before it's back where it began is 1 in n.
fn Corridors.wander(self, junction: Int, way: Int, edit rng: Rng) -> Int {
  end = @ends[@network.graph.first_edge(junction) + way]
  if end.length == 1 or rng.below(end.length) == 0 { end.junction } else { junction }
}

// Opens the whole of a corridor, and returns the junction at its far end, which it leaves alone.
fn Corridors.carve(
  self,
  junction: Int,
  way: Int,
  edit is_carved: [Bool],
  edit opened: List<Int>,
) -> Int {
  var step = @way_out(junction, way)
  loop {
    opened.push(step.border)
    if @is_junction[step.to] { return step.to }

    is_carved[step.to] = true
    step = @onward(step)
  }
}

fn Corridors.way_out(self, region: Int, way: Int) -> Step {
  Step { border: @network.out_edges(region)[way], to: @network.successors(region)[way] }
}

fn Corridors.onward(self, step: Step) -> Step {
  @way_out(step.to, if @network.out_edges(step.to)[0] == step.border { 1 } else { 0 })
}
