const unlimited = Allowance { fixed: farthest, ppm: 1_000_000 }

fn ladder_for(tolerance: Allowance) -> Ladder {
  Ladder(Limits { tolerance, other_tolerance: unlimited, jump: unlimited })
}

fn Ladder.levels(self, distances: [u32]) -> List<u32> {
  var levels = List.filled(distances.size, u32(0))
  @round(distances, edit levels)
  levels
}

fn Ladder.distances(self, levels: [u32]) -> List<u32>? {
  var distances = List.filled(levels.size, u32(0))
  if @restore(levels, edit distances) { distances } else { none }
}

fn Ladder.rounded(self, distance: u32) -> u32? { (try @distances(@levels([distance])))[0] }

test "a fixed tolerance of 2 gives steps of 5" {
  ladder = ladder_for(Allowance { fixed: 2 })
  expect List.filled_by(12, i => ladder.rounded(u32(i)) else 99)
    == [0, 3, 3, 3, 3, 3, 8, 8, 8, 8, 8, 13]
}

test "no tolerance loses nothing" (distance: u32) {
  expect ladder_for(Allowance {}).rounded(distance) == distance
}

test "the step grows with range, and uses nearly all of the tolerance" {
  tolerance = Allowance { fixed: 20, ppm: 500 }
  ladder = ladder_for(tolerance)
  expect ladder.bands.size < 700
  for band in ladder.bands {
    expect band.radius * 100 >= tolerance.at(band.last_distance) * 94
  }
}

test "both ends of every band are within each limit" (a: Allowance, b: Allowance, jump: Allowance) {
  ladder = Ladder(Limits { tolerance: a, other_tolerance: b, jump })
  for band in ladder.bands {
    for distance in [band.first_distance, band.last_distance] {
      restored = ladder.rounded(distance) else panic("a level is off the ladder")
      error = (Int(restored) - distance).abs()
      expect restored != no_return
      expect error <= a.at(distance) and error <= b.at(distance) and 4 * error <= jump.at(distance)
    }
  }
}

test "a cell's neighbors don't change its answer" (tolerance: Allowance, distances: List<u32>) {
  ladder = ladder_for(tolerance)
  expect ladder.distances(ladder.levels(distances)) == distances.filter_map(d => ladder.rounded(d))
}

test "a level above the top has no distance" {
  ladder = ladder_for(Allowance { fixed: 1 })
  top = ladder.levels([farthest])[0]
  expect ladder.distances([top]) == [farthest - 1]
  expect ladder.distances([top + 1]) is none
}

test "a restored distance's bounds are the ends of its step" (tolerance: Allowance, any_one: u32) {
  ladder = ladder_for(tolerance)
  distance = each(any_one, no_return, farthest)
  restored = ladder.rounded(distance) else panic("a level is off the ladder")
  var bounds = [Bounds {}]
  ladder.find_bounds([restored], edit bounds)
  Bounds { least, most } = bounds[0]
  expect least <= distance <= most
  expect ladder.rounded(least) == restored and ladder.rounded(most) == restored
  expect least == 0 or ladder.rounded(least - 1) != restored
  expect most == farthest or ladder.rounded(most + 1) != restored
}
