// Makes small sweeps that have slopes, rough patches, ledges, gaps and excavations.

import cavescan { Allowance, Area, Settings, Strips }
import random

pub data Scene { settings: Settings, distances: List<u32> }

// Small and large numbers are equally likely to matter, so this is even in the number of bits.
fn up_to_bits(edit rng: random.Rng, bits: Int) -> u32 { u32(rng.below(1 << rng.below(bits + 1))) }

fn allowance(edit rng: random.Rng, bits: Int) -> Allowance {
  Allowance { fixed: up_to_bits(edit rng, bits), ppm: min(up_to_bits(edit rng, 21), 1_000_000) }
}

fn random_area(edit rng: random.Rng, columns: Int, rows: Int) -> Area {
  first_column = rng.below(columns)
  Area {
    first_row: u32(rng.below(rows)),
    first_column: u32(first_column),
    rows: u32(rng.below(rows + 1)),
    columns: u32(rng.below(columns - first_column + 1)),
  }
}

pub fn holds(area: Area, x: Int, y: Int) -> Bool {
  0 <= x - area.first_column < area.columns and 0 <= y - area.first_row < area.rows
}

pub fn scene(seed: Int) -> Scene {
  var rng = random.new(seed)
  columns = 1 + rng.below(80)
  rows = 1 + rng.below(10)
  bits = 8 + rng.below(25)

  // The first patch is the wall, and each of the others covers a part of it.
  var distances = List.filled(columns * rows, u32(0))
  for patch in 0..1 + rng.below(5) {
    covered = random_area(edit rng, columns, rows)
    base = rng.below(1 << bits)
    across = Int(up_to_bits(edit rng, bits - 6)) - up_to_bits(edit rng, bits - 6)
    down = Int(up_to_bits(edit rng, bits - 6)) - up_to_bits(edit rng, bits - 6)
    noise = Int(up_to_bits(edit rng, bits - 2)) + 1
    gap_chance = [0.0, 0.0, 0.03, 0.4, 1.0][rng.below(5)]
    for i in 0..distances.size {
      (x, y) = (i % columns, i / columns)
      if patch > 0 and not holds(covered, x, y) { continue }
      distance = (base + across * x + down * y + rng.below(noise)).clamp(1, 0xffff_ffff)
      distances[i] = if rng.chance(gap_chance) { 0 } else { u32(distance) }
    }
  }

  settings = Settings {
    columns,
    tolerance: allowance(edit rng, bits - 4),
    jump: allowance(edit rng, bits),
    excavations: List.filled_by(rng.below(4), _ => random_area(edit rng, columns, rows)),
    excavation_tolerance: allowance(edit rng, bits - 6),
  }

  Scene { settings, distances }
}

pub fn with_strips(settings: Settings, rows: Int, sweep_number: u64 = 1) -> Settings {
  Settings { ..settings, strips: Strips { rows, sweep_number } }
}

// A trench that wanders from side to side, with an area for each of its rows.
pub fn winding_trench(rows: Int) -> Settings {
  Settings {
    columns: 12,
    tolerance: Allowance { fixed: 20 },
    jump: Allowance { fixed: 500 },
    excavations: List.filled_by(rows, y => {
      Area { first_row: u32(y), first_column: u32((y % 10 - 5).abs()), rows: 1, columns: 4 }
    }),
  }
}
