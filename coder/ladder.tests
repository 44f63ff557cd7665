const unlimited = Allowance { fixed: farthest, ppm: 1_000_000 }

fn ladder_for(tolerance: Allowance) -> Ladder { Ladder(tolerance, unlimited, unlimited) }

fn Ladder.rounded(self, distance: u32, take hint: Size = 0) -> u32? {
  level = @level_of(distance, edit hint)
  @distance_of(level, edit hint)
}

test "a fixed tolerance of 2 gives steps of 5" {
  ladder = ladder_for(Allowance { fixed: 2 })
  expect List.filled_by(12, i => ladder.rounded(u32(i)) else 99)
    == [0, 3, 3, 3, 3, 3, 8, 8, 8, 8, 8, 13]
}

test "no tolerance loses nothing" (distance: u32) {
  expect ladder_for(Allowance {}).rounded(distance) == distance
}

test "the step grows with range, and uses nearly all of the tolerance" {
  tolerance = Allowance { fixed: 20, ppm: 500 }
  ladder = ladder_for(tolerance)
  expect ladder.bands.size < 700
  for band in ladder.bands {
    last = min(band.first_distance + band.step() * band.steps - 1, farthest)
    expect band.radius * 100 >= tolerance.at(u32(last)) * 94
  }
}

test "both ends of every band are within each limit" (a: Allowance, b: Allowance, jump: Allowance) {
  ladder = Ladder(a, b, jump)
  for band in ladder.bands {
    last = u32(min(band.first_distance + band.step() * band.steps - 1, farthest))
    for distance in [band.first_distance, last] {
      restored = ladder.rounded(distance) else panic("a level is off the ladder")
      error = (Int(restored) - distance).abs()
      expect restored != no_return
      expect error <= a.at(distance) and error <= b.at(distance) and 4 * error <= jump.at(distance)
    }
  }
}

test "the hint doesn't change the answer" (tolerance: Allowance, distance: u32, hint: Size) {
  ladder = ladder_for(tolerance)
  expect ladder.rounded(distance, hint) == ladder.rounded(distance)
}

test "a level above the top has no distance" {
  ladder = ladder_for(Allowance { fixed: 1 })
  var hint: Size = 0
  top = ladder.level_of(farthest, edit hint)
  expect ladder.distance_of(top, edit hint) == farthest - 1
  expect ladder.distance_of(top + 1, edit hint) is none
}
