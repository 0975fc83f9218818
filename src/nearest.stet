// Finds the bin that's nearest to a lift, at any distance and with any tag.
//
// The schedule's order by x won't do for that, since a lift far to the north or south of the route
// would be compared with every bin. So the map is halved until each area has only a few bins.
import ./schedule { Bin, Coordinate, Position, Reading, is_as_good, squared_distance, squared_gap }

const few = 32

data Bounds { west: Coordinate, east: Coordinate, south: Coordinate, north: Coordinate }

spec fn Bounds.encloses(self, bin: Bin) -> Bool {
  @west <= bin.position.x <= @east and @south <= bin.position.y <= @north
}

fn Bounds.around(bins: [Bin]) -> Bounds {
  claim every bin in bins { result.encloses(bin) }

  start = bins.first()?.position else Position { x: 0, y: 0 }
  var bounds = Bounds { west: start.x, east: start.x, south: start.y, north: start.y }
  for bin in bins {
    bounds.west = min(bounds.west, bin.position.x)
    bounds.east = max(bounds.east, bin.position.x)
    bounds.south = min(bounds.south, bin.position.y)
    bounds.north = max(bounds.north, bin.position.y)
  }

  bounds
}

// The squared distance to the closest place within the bounds.
fn Bounds.gap(self, reading: Reading) -> Int {
  claim every bin: Bin {
    if @encloses(bin) { result <= squared_gap(reading, bin) }
  }

  Position { x, y } = reading.position
  closest = Position { x: max(@west, min(x, @east)), y: max(@south, min(y, @north)) }
  squared_distance(reading.position, closest)
}

type Contents = bins(List<Bin>) | halves(Area, Area)

pub type Area { bounds: Bounds, contents: Contents }
  claim every bin: Bin {
    if holds(@contents, bin) { @bounds.encloses(bin) }
  }

spec fn holds(contents: Contents, bin: Bin) -> Bool {
  match contents {
    :bins(bins) => bins.has(bin)
    :halves(one, other) => holds(one.contents, bin) or holds(other.contents, bin)
  }
}

pub spec fn Area.has(self, bin: Bin) -> Bool { holds(@contents, bin) }

pub fn Area.new(take bins: List<Bin>) -> Area {
  claim every bin: Bin { result.has(bin) == (old bins).has(bin) }

  bounds = Bounds.around(bins)
  if bins.size <= few { return Area { bounds, contents: :bins(bins) } }

  is_wide = bounds.east - bounds.west >= bounds.north - bounds.south
  bins.sort_by_int(bin => if is_wide { bin.position.x } else { bin.position.y })
  upper = bins.split_off(bins.size / 2)
  bins.shrink_to_fit()  // Or each lower half would keep the room of the whole.
  Area { bounds, contents: :halves(Area(bins), Area(upper)) }
}

// Replaces `best` with any bin here that beats it.
fn Area.improve(self, edit best: Bin?, reading: Reading) {
  claim best == old best or (best is some(found) and @has(found))
  claim if old best is some(was) { best is some(found) and is_as_good(found, was, reading) }
  claim every bin: Bin {
    if @has(bin) { best is some(found) and is_as_good(found, bin, reading) }
  }

  if best is some(leader) and leader.rank(reading).0 < @bounds.gap(reading) { return }

  match @contents {
    :bins(bins) => for bin in bins {
      if best is some(leader) and leader.rank(reading) <= bin.rank(reading) { continue }
      best = bin
    }
    // The nearer half goes first, as its best bin usually rules out the other.
    :halves(one, other) if one.bounds.gap(reading) <= other.bounds.gap(reading) => {
      one.improve(edit best, reading)
      other.improve(edit best, reading)
    }
    :halves(one, other) => {
      other.improve(edit best, reading)
      one.improve(edit best, reading)
    }
  }
}

// The lower id wins a tie.
pub fn Area.find_nearest(self, reading: Reading) -> Bin? {
  claim if result is some(found) { @has(found) }
  claim every bin: Bin {
    if @has(bin) { result is some(found) and is_as_good(found, bin, reading) }
  }

  var best: Bin? = none
  @improve(edit best, reading)
  best
}
