// Codes a sweep of the demo's cave a row at a time, checks every cell, and times both directions.

import cavescan { Allowance, Area, Columns, Decoder, Encoder, Settings, Strips }
import ../demo/cave { Scanner }

pub data Trial { bits_per_cell: F64, encoding_ns_per_cell: F64, decoding_ns_per_cell: F64 }

pub fn settings_for(columns: Columns, rows: u32) -> Settings {
  trench = Area {
    first_row: rows / 4 * 3,
    first_column: u32(columns / 12),
    rows: rows / 5,
    columns: u32(columns / 6),
  }

  Settings {
    columns,
    tolerance: Allowance { fixed: 20, ppm: 500 },
    jump: Allowance { fixed: 500, ppm: 50_000 },
    excavations: [trench],
    excavation_tolerance: Allowance { fixed: 5 },
  }
}

// Panics if a cell comes back wrong.
pub fn run(columns: Columns, rows: u32, strips: Strips? = none) -> Trial {
  settings = Settings { ..settings_for(columns, rows), strips }
  trench = settings.excavations[0]
  var scanner = Scanner(columns, rows), encoder = Encoder(settings), decoder = Decoder()
  var size = 0, encoding = 0s, decoding = 0s
  for y in 0..Int(rows) {
    scanned = scanner.scan_row(y)
    start = Clock.monotonic()
    bytes = encoder.add_row(scanned)
    encoded = Clock.monotonic()
    decoder.push(bytes)
    row = decoder.next_row() else panic("row {y} didn't come back")
    decoding += Clock.monotonic() - encoded
    encoding += encoded - start
    size += bytes.size

    for x, distance in scanned {
      in_trench =
        0 <= y - trench.first_row < trench.rows and 0 <= x - trench.first_column < trench.columns
      allowed = if in_trench { 5 } else { 20 + distance / 2000 }
      restored = row.distances[x]
      if (restored == 0) != (distance == 0) or (Int(restored) - distance).abs() > allowed {
        panic("{distance} came back as {restored}, in row {y} and column {x}")
      }
    }
  }

  end = encoder.finish()
  decoder.push(end)
  decoder.finish()

  cells = F64(columns * rows)
  Trial {
    bits_per_cell: 8.0 * F64(size + end.size) / cells,
    encoding_ns_per_cell: encoding.float_seconds() * 1e9 / cells,
    decoding_ns_per_cell: decoding.float_seconds() * 1e9 / cells,
  }
}
