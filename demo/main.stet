// Scans a made-up cave onto a memory card a row at a time, and then reads it back.

import cavescan { Allowance, Area, Decoder, Encoder, Settings }
import ./cave { Scanner }

const columns = 1200
const rows = 400

fn main() {
  // Distances are in tenths of a millimeter, so the tolerance is 2 mm, plus 0.5 mm for each meter.
  settings = Settings {
    columns,
    tolerance: Allowance { fixed: 20, ppm: 500 },
    jump: Allowance { fixed: 500, ppm: 50_000 },
    excavations: [Area { first_row: 300, first_column: 100, rows: 80, columns: 200 }],
    excavation_tolerance: Allowance { fixed: 5 },
  }

  var scanner = Scanner(columns, rows), encoder = Encoder(settings), card = List<u8>()
  for row in 0..rows { card.extend(encoder.add_row(scanner.scan_row(row))) }
  card.extend(encoder.finish())

  var decoder = Decoder(), cells = 0, gaps = 0, jumps = 0
  for chunk in card.chunks(4096) {
    decoder.push(chunk)
    while decoder.next_row() is some(row) {
      cells += row.distances.size
      gaps += row.distances.count(distance => distance == cavescan.no_return)
      jumps += row.cells.count(cell => cell.has_jump_left() or cell.has_jump_above())
    }
  }

  // Without this, a file that was cut short would look like a shorter sweep.
  decoder.finish()

  Console.print("{cells} cells, of which {gaps} have no return and {jumps} are at a jump")
  Console.print("{4 * cells} bytes became {card.size}")
}
