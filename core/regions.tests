import random

fn are_joined(region_count: Size, borders: [(Int, Int)], a: Int, b: Int) -> Bool {
  network_of(region_count, borders).graph.reached([a])[b]
}

// A tree joins the regions. The other borders close loops, even of just two regions.
test "two regions share a zone unless shutting one border would part them" (seed: u32) {
  var rng = random.new(seed), borders = List<(Int, Int)>()
  region_count = rng.between(1, 10)
  for region in 1..region_count { borders.push((region, rng.below(region))) }
  for _ in 0..rng.below(region_count) {
    region = rng.between(1, region_count - 1)
    borders.push((region, rng.below(region)))
  }

  rng.shuffle(edit borders)
  zones = label_zones(network_of(region_count, borders))
  for a in 0..region_count {
    expect zones[zones[a]] == zones[a]
    for b in 0..a {
      always_joined = every shut in 0..borders.size {
        are_joined(region_count, borders[..shut] + borders[shut + 1..], a, b)
      }

      expect (zones[a] == zones[b]) == always_joined
    }
  }
}
