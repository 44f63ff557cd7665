// Checks the rules in NOTES.md as a user would, with arithmetic of its own.

import cavescan { Allowance, Cell, Settings, decode, encode }
import random
import ./helpers/scenes { holds, scene, winding_trench, with_strips }

fn is_within(error: Int, allowance: Allowance, distance: u32) -> Bool {
  error.abs() * 1_000_000 <= Int(allowance.fixed) * 1_000_000 + Int(distance) * allowance.ppm
}

fn expect_rules(settings: Settings, scanned: [u32]) {
  sweep = decode(encode(settings, scanned))
  restored = sweep.distances
  expect sweep.settings == settings and restored.size == scanned.size
  for i, distance in scanned {
    (x, y) = (i % settings.columns, i / settings.columns)
    expect (restored[i] == 0) == (distance == 0)
    expect (sweep.cells[i] == Cell.missing) == (distance == 0)

    error = Int(restored[i]) - distance
    expect is_within(error, settings.tolerance, distance)
    if settings.excavations.any(area => holds(area, x, y)) {
      expect is_within(error, settings.excavation_tolerance, distance)
    }

    expect sweep.cells[i].has_jump_left()
      == (x > 0 and is_clean_jump(settings, scanned, restored, i, i - 1))
    expect sweep.cells[i].has_jump_above()
      == (y > 0 and is_clean_jump(settings, scanned, restored, i, i - settings.columns))
  }
}

// Returns whether two cells are a jump apart, and if so expects the middle half of it to be empty.
fn is_clean_jump(settings: Settings, scanned: [u32], restored: [u32], i: Int, j: Int) -> Bool {
  (ledge, wall) = if scanned[i] < scanned[j] { (i, j) } else { (j, i) }
  gap = Int(scanned[wall]) - scanned[ledge]
  if scanned[ledge] == 0 or is_within(gap, settings.jump, scanned[wall]) { return false }
  expect 4 * (Int(restored[ledge]) - scanned[ledge]) < gap
  expect 4 * (Int(scanned[wall]) - restored[wall]) < gap
  true
}

test "the rules hold in made-up scenes" (seed: Int) {
  made = scene(seed)
  expect_rules(made.settings, made.distances)
}

test "strips change no restored distance or jump mark" (seed: Int, height: u8, number: u64) {
  made = scene(seed)
  settings = with_strips(made.settings, 1 + height % 11, number)
  expect decode(encode(settings, made.distances))
    == cavescan.Sweep { ..decode(encode(made.settings, made.distances)), settings }
}

test "the rules hold for any numbers" (rows: List<[u32; 3]>, allowances: [Allowance; 3]) {
  settings = Settings {
    columns: 3,
    tolerance: allowances[0],
    jump: allowances[1],
    excavations: [cavescan.Area { first_row: 1, first_column: 1, rows: 3, columns: 2 }],
    excavation_tolerance: allowances[2],
  }

  expect_rules(settings, rows.flat_map(row => copy row[..]))
}

test "the rules hold at the ends of every range" {
  ends = [
    Allowance {},
    Allowance { ppm: 1_000_000 },
    Allowance { fixed: 0xffff_ffff, ppm: 1_000_000 },
  ]
  distances: List<u32> = [0, 1, 2, 0x8000_0000, 0xffff_fffe, 0xffff_ffff]
  var rng = random.new(1)
  settings = Settings { columns: each(1, 2, 9), tolerance: each(ends), jump: each(ends) }
  expect_rules(settings, List.filled_by(180, _ => distances[rng.below(distances.size)]))
}

test "the rules hold in a trench of many areas" {
  var rng = random.new(1)
  expect_rules(winding_trench(300), List.filled_by(12 * 300, _ => u32(5000 + rng.below(200))))
}

test "coding a restored sweep again moves no distance" (seed: Int) {
  made = scene(seed)
  restored = decode(encode(made.settings, made.distances)).distances
  expect decode(encode(made.settings, restored)).distances == restored
}

// The encoder is only given distances, so it marks the jumps that the restored ones have.
test "coding a restored sweep again can unmark a jump that was barely one" {
  settings = Settings {
    columns: 2,
    tolerance: Allowance { fixed: 20 },
    jump: Allowance { fixed: 500 },
  }

  once = decode(encode(settings, [1000, 1501]))
  expect once.distances == [1005, 1497] and once.cells[1].has_jump_left()
  expect not decode(encode(settings, once.distances)).cells[1].has_jump_left()
}

// If any prediction crossed the ledge's long, ragged edge, a deeper gap would cost more bytes.
test "how far a wall is behind a ledge doesn't change the size" {
  settings = Settings { columns: 60, tolerance: Allowance {}, jump: Allowance { fixed: 100 } }
  sizes = [5000, 20_000, 60_000].map(wall => {
    var rng = random.new(1)
    distances = List.filled_by(60 * 60, i => {
      is_ledge = i % 60 < 20 + (i / 60) % 7
      u32((if is_ledge { 1000 } else { wall }) + rng.below(3))
    })

    encode(settings, distances).size
  })

  expect sizes.all(size => (size - sizes[0]).abs() <= 12)
}
