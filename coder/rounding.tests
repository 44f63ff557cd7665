import ./settings { Allowance }

const coarse = Settings {
  columns: 6,
  tolerance: Allowance { fixed: 10 },
  jump: Allowance { fixed: 100 },
}

fn round_trip(settings: Settings, distances: [u32], excavated: [Bool]) -> List<u32>? {
  rounder = Rounder(settings)
  var levels = List.filled(distances.size, u32(0))
  rounder.round(distances, excavated, edit levels)
  rounder.restore(levels, excavated)
}

test "an excavation is exact unless it's given a tolerance" {
  expect round_trip(coarse, [1000, 1000, 0, 0], [false, true, false, true]) == [998, 1000, 0, 0]
}

test "an excavation is never coarser than the rest" {
  settings = Settings { ..coarse, excavation_tolerance: Allowance { ppm: 1000 } }
  for distance in [u32(500), 90_000] {
    restored = round_trip(settings, [distance], [true]) else panic("a level is off the ladder")
    expect (Int(restored[0]) - distance).abs() <= if distance == 500 { 0 } else { 10 }
  }
}

test "a tolerance that's wider than a jump can't merge a ledge with the wall" {
  settings = Settings { ..coarse, tolerance: Allowance { fixed: 500 } }
  for ledge in 1..400 {
    wall = ledge + 101
    restored = round_trip(settings, [u32(ledge), u32(wall)], [false, false]) else panic("refused")
    expect restored[0] <= ledge + 25 and restored[1] >= wall - 25
  }
}

test "a level above the top is refused" {
  expect Rounder(coarse).restore([1, 0xffff_ffff], [false, false]) is none
}
