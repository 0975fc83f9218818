import random
import ./samples { bin_at }
import ./schedule { BinId }

fn nearest_id(area: Area, x: Coordinate, y: Coordinate) -> BinId? {
  area.find_nearest(Reading { position: Position { x, y }, tag: "A" })?.id
}

test "the nearest bin may be at any distance, and the lower id wins a tie" {
  edge = 1_000_000_000
  expect nearest_id(Area([]), 0, 0) is none
  expect nearest_id(Area([bin_at(1, edge, edge)]), -edge, -edge) == 1
  expect nearest_id(Area([bin_at(10, 0, 1000), bin_at(9, each(-1000, 1000), 0)]), 0, 0) == 9
}

// There are enough bins for several halvings, on a map so crowded that ties are common.
test "the nearest bin is the one that a look at every bin finds" (seed: u32) {
  var rng = random.new(seed)
  bins = List.filled_by(rng.below(300), at => bin_at(u64(300 - at), rng.below(20), rng.below(20)))
  area = Area(bins)
  for _ in 0..20 {
    (x, y) = (rng.below(40) - 10, rng.below(40) - 10)
    expect nearest_id(area, x, y)
      == bins.min_by(bin => ((bin.position.x - x).pow(2) + (bin.position.y - y).pow(2), bin.id))?.id
  }
}
