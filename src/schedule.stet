// The day's scheduled bins, and the rule that matches a lift to one of them.
import unicode

// 10,000 km each way holds any UTM position, and keeps a squared distance inside an Int.
pub type Coordinate = Int where -1_000_000_000 <= it <= 1_000_000_000
pub type Tolerance = Int where 0 <= it <= 1_000_000_000
pub type BinId = u64
pub type Customer = Text where not it.is_empty(), "can't be blank"

// A place on a flat grid, in centimetres.
pub data Position { x: Coordinate, y: Coordinate }

pub data Bin { id: BinId, customer: Customer, tag: Text?, position: Position, paid_lifts: u32 }

// What the truck's unit sensed during a lift.
pub data Reading { position: Position, tag: Text? }

// The bins are sorted by x, so that a match only has to look at a narrow strip of the map.
pub type Schedule { pub readonly bins: List<Bin> }
  claim every i in 0..@bins.size {
    every j in i..@bins.size { @bins[i].position.x <= @bins[j].position.x }
  }

pub spec fn has_one_spelling_each(bins: [Bin]) -> Bool {
  every one in bins {
    every other in bins {
      if unicode.name_key(one.customer) == unicode.name_key(other.customer) {
        one.customer == other.customer
      }
    }
  }
}

pub fn Schedule.new(bins: [Bin]) -> Schedule {
  // Paid lifts are pooled by name, so a second spelling would leave some of them out.
  proved require has_one_spelling_each(bins)

  claim is_permutation(result.bins, bins)

  Schedule { bins: bins.sorted_by(bin => bin.position.x) }
}

pub spec fn squared_gap(reading: Reading, bin: Bin) -> Int {
  (reading.position.x - bin.position.x) * (reading.position.x - bin.position.x)
    + (reading.position.y - bin.position.y) * (reading.position.y - bin.position.y)
}

pub spec fn qualifies(bin: Bin, reading: Reading, tolerance: Tolerance) -> Bool {
  claim if result {
    -tolerance <= bin.position.x - reading.position.x <= tolerance
  }

  squared_gap(reading, bin) <= tolerance * tolerance
    and (reading.tag is none or reading.tag == bin.tag)
}

pub spec fn is_as_good(bin: Bin, other: Bin, reading: Reading) -> Bool {
  squared_gap(reading, bin) < squared_gap(reading, other)
    or (squared_gap(reading, bin) == squared_gap(reading, other) and bin.id <= other.id)
}

// Whether `found` is the best of the bins that qualify, or is none because none of them does.
pub spec fn is_best_match(
  found: Bin?,
  bins: [Bin],
  reading: Reading,
  tolerance: Tolerance,
) -> Bool {
  match found {
    some(bin) => bins.has(bin) and qualifies(bin, reading, tolerance) and every other in bins {
      if qualifies(other, reading, tolerance) { is_as_good(bin, other, reading) }
    }
    none => every other in bins { not qualifies(other, reading, tolerance) }
  }
}

pub fn squared_distance(a: Position, b: Position) -> Int {
  (dx, dy) = (a.x - b.x, a.y - b.y)
  dx * dx + dy * dy
}

// Of the bins that qualify, the one with the lowest rank wins.
pub fn Bin.rank(self, reading: Reading) -> (Int, BinId) {
  (squared_distance(reading.position, @position), @id)
}

fn Bin.accepts(self, reading: Reading, tolerance: Tolerance) -> Bool {
  squared_distance(reading.position, @position) <= tolerance * tolerance
    and (reading.tag is none or reading.tag == @tag)
}

pub fn Schedule.find_match(self, reading: Reading, tolerance: Tolerance) -> Bin? {
  claim is_best_match(result, @bins, reading, tolerance)

  // Nobody answers for a bin that is known to be someone else's, or that the truck was far from.
  claim if result is some(bin) and reading.tag is some(tag) { bin.tag == tag }
  claim if result is some(bin) {
    (bin.position.x - reading.position.x).abs() <= tolerance
      and (bin.position.y - reading.position.y).abs() <= tolerance
  }

  first = @bins.partition_point(bin => bin.position.x < reading.position.x - tolerance)
  var best: Size? = none
  for at in first..@bins.size {
    invariant match best {
      some(leader) => leader < at
        and qualifies(@bins[leader], reading, tolerance)
        and every i in 0..at {
          if qualifies(@bins[i], reading, tolerance) {
            is_as_good(@bins[leader], @bins[i], reading)
          }
        }
      none => every i in 0..at { not qualifies(@bins[i], reading, tolerance) }
    }

    bin = @bins[at]
    if bin.position.x > reading.position.x + tolerance { break }
    if not bin.accepts(reading, tolerance) { continue }
    if best is some(leader) and @bins[leader].rank(reading) <= bin.rank(reading) { continue }
    best = at
  }

  @bins[try best]
}
