// A sweep's time goes with its cells plus its areas. Each sweep here takes under a second.

import cavescan { Allowance, Area, Columns, Settings, decode, encode }
import tasks

fn main() {
  // A trench that wanders from side to side, with an area for each of its rows.
  rows = 400_000
  trench = List.filled_by(rows, y => {
    Area { first_row: u32(y), first_column: u32((y % 10 - 5).abs()), rows: 1, columns: 4 }
  })

  round_trip_in_time(12, rows, trench)
}

fn round_trip_in_time(columns: Columns, rows: Size, take excavations: List<Area>) {
  settings = Settings {
    columns,
    tolerance: Allowance { fixed: 20 },
    jump: Allowance { fixed: 500 },
    excavations,
  }

  scanned = List.filled(columns * rows, u32(5000))
  limits = tasks.Limits { cpu: :total(10s) }
  _ = tasks.isolated(limits: limits, () => decode(encode(settings, scanned)))
}
