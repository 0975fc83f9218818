import ./samples { bin_at }

fn match_id(bins: [Bin], x: Coordinate, y: Coordinate, tag: Text? = none) -> BinId? {
  Schedule(bins).find_match(Reading { position: Position { x, y }, tag }, 500)?.id
}

test "the tolerance is a circle that includes its edge" {
  bins = [bin_at(1, 0, 0)]
  for (x, y) in [(300, 400), (500, 0), (-500, 0), (0, -500)] { expect match_id(bins, x, y) == 1 }
  for (x, y) in [(300, 401), (501, 0), (-501, 0), (500, 1)] { expect match_id(bins, x, y) is none }
}

test "the nearest bin wins, and then the lower id" {
  expect match_id([bin_at(1, -100, 0), bin_at(2, 99, 0)], 0, 0) == 2
  expect match_id([bin_at(10, -100, 0), bin_at(9, 100, 0), bin_at(11, 0, 100)], 0, 0) == 9
}

test "a tag picks its own bin, but only within the tolerance" {
  bins = [bin_at(1, 0, 0, "A"), bin_at(2, 400, 0, "B"), bin_at(3, 10, 0)]
  expect match_id(bins, 0, 0, "B") == 2
  expect match_id(bins, -101, 0, "B") is none
  expect match_id(bins, 0, 0, "C") is none
}

test "an empty schedule matches nothing" { expect match_id([], 0, 0) is none }

test "opposite corners of the grid can be compared" {
  schedule = Schedule([bin_at(1, 0, -1_000_000_000), bin_at(2, -1_000_000_000, -1_000_000_000)])
  corner = Reading { position: Position { x: 0, y: 1_000_000_000 }, tag: none }
  expect schedule.find_match(corner, 1_000_000_000) is none
}
