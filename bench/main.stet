// Times a sweep of the demo's cave, and checks every cell. It takes the columns and the rows.

import cavescan { Allowance, Area, Decoder, Encoder, Settings }
import ../demo/cave { Scanner }

fn main() -> u8 {
  [columns, rows] = Env.args().map(arg => arg.to_int() else 0) else return usage()
  if not (1 <= columns <= cavescan.max_columns and 1 <= rows <= u32.max_value()) { return usage() }

  trench = Area {
    first_row: u32(rows * 3 / 4),
    first_column: u32(columns / 12),
    rows: u32(rows / 5),
    columns: u32(columns / 6),
  }

  settings = Settings {
    columns,
    tolerance: Allowance { fixed: 20, ppm: 500 },
    jump: Allowance { fixed: 500, ppm: 50_000 },
    excavations: [trench],
    excavation_tolerance: Allowance { fixed: 5 },
  }

  var scanner = Scanner(columns, rows), encoder = Encoder(settings), decoder = Decoder()
  var size = 0, encoding = 0s, decoding = 0s
  for y in 0..rows {
    scanned = scanner.scan_row(y)
    start = Clock.monotonic()
    bytes = encoder.add_row(scanned)
    encoded = Clock.monotonic()
    decoder.push(bytes)
    row = decoder.next_row() else panic("row {y} didn't come back")
    decoding += Clock.monotonic() - encoded
    encoding += encoded - start
    size += bytes.size

    for x, distance in scanned {
      in_trench =
        0 <= y - trench.first_row < trench.rows and 0 <= x - trench.first_column < trench.columns
      allowed = if in_trench { 5 } else { 20 + distance / 2000 }
      restored = row.distances[x]
      if (restored == 0) != (distance == 0) or (Int(restored) - distance).abs() > allowed {
        panic("{distance} came back as {restored}, in row {y} and column {x}")
      }
    }
  }

  end = encoder.finish()
  decoder.push(end)
  decoder.finish()

  cells = F64(columns * rows)
  Console.print(
    "{size + end.size} bytes, or {(8.0 * F64(size + end.size) / cells).to_fixed(3)} bits a cell"
  )
  Console.print("encoding: {(encoding.float_seconds() * 1e9 / cells).to_fixed(1)} ns a cell")
  Console.print("decoding: {(decoding.float_seconds() * 1e9 / cells).to_fixed(1)} ns a cell")
  0
}

fn usage() -> u8 {
  Log.line("usage: bench COLUMNS ROWS")
  2
}
