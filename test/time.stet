// A sweep's time goes with its cells plus its areas, whatever their shapes, order and overlaps.
// Each sweep here takes under a second, which leaves room for a far slower machine.

import cavescan { Allowance, Area, Columns, Settings, decode, encode, max_columns }
import random
import tasks
import ../tests/helpers/scenes { winding_trench }

// How much of the grid an area covers, in one direction.
type Extent = short | long

fn main() -> u8 {
  var rng = random.new(1), slow = List<Text>()

  trench = winding_trench(400_000).excavations
  if not is_coded_in_time(12, trench.size, trench) { slow.push("a winding trench") }

  for (columns, rows) in [(4, 100_000), (1500, 1500), (max_columns, 2)] {
    for height in Extent.all {
      for width in Extent.all {
        areas = List.filled_by(500_000, _ => {
          (first_row, area_rows) = random_span(edit rng, rows, height)
          (first_column, area_columns) = random_span(edit rng, columns, width)
          Area { first_row, first_column, rows: area_rows, columns: area_columns }
        })

        if not is_coded_in_time(columns, rows, areas) {
          slow.push("{columns} by {rows} cells, with areas of {width} width and {height} height")
        }
      }
    }
  }

  for sweep in slow { Log.line("too slow: {sweep}") }
  u8(not slow.is_empty())
}

// Returns where it starts, and its length. Either kind may be empty.
fn random_span(edit rng: random.Rng, size: Size, extent: Extent) -> (u32, u32) {
  length = match extent {
    :short => rng.below(3)
    :long => rng.below(size + 1)
  }

  (u32(rng.below(size - length + 1)), u32(length))
}

fn is_coded_in_time(columns: Columns, rows: Size, take excavations: List<Area>) -> Bool {
  settings = Settings {
    columns,
    tolerance: Allowance { fixed: 20 },
    jump: Allowance { fixed: 500 },
    excavations,
  }

  scanned = List.filled(columns * rows, u32(5000))
  limits = tasks.Limits { cpu: :total(10s) }
  _ = tasks.isolated(
    limits: limits,
    () => decode(encode(settings, scanned)),
  ) catch tasks.StopReport(_) {
    return false
  }

  true
}
