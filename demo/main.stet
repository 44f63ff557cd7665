// Scans a made-up cave onto a memory card a row at a time, and reads it back. Then it does so
// again with strips, loses a sector of the card, and salvages the rest.

import cavescan { Allowance, Area, Decoder, Encoder, Salvager, Settings, Strips }
import ./cave { Scanner }

const columns = 1200
const rows = 400
const sector_size = 512

fn main() {
  // Distances are in tenths of a millimeter, so the tolerance is 2 mm, plus 0.5 mm for each meter.
  settings = Settings {
    columns,
    tolerance: Allowance { fixed: 20, ppm: 500 },
    jump: Allowance { fixed: 500, ppm: 50_000 },
    excavations: [Area { first_row: 300, first_column: 100, rows: 80, columns: 200 }],
    excavation_tolerance: Allowance { fixed: 5 },
  }

  read_back(scan(settings))

  var card = scan(Settings { ..settings, strips: Strips { rows: 64, sweep_number: 1 } })
  Console.print("with strips of 64 rows, they became {card.size}")
  card[8 * sector_size..9 * sector_size].fill(0)
  salvage(card)
}

fn scan(settings: Settings) -> List<u8> {
  var scanner = Scanner(columns, rows), encoder = Encoder(settings), card = List<u8>()
  for row in 0..rows { card.extend(encoder.add_row(scanner.scan_row(row))) }
  card + encoder.finish()
}

fn read_back(card: [u8]) {
  var decoder = Decoder(), cells = 0, gaps = 0, jumps = 0
  for chunk in card.chunks(4096) {
    decoder.push(chunk)
    while decoder.next_row() is some(row) {
      cells += row.distances.size
      gaps += row.distances.count(distance => distance == cavescan.no_return)
      jumps += row.cells.count(cell => cell.has_jump_left() or cell.has_jump_above())
    }
  }

  // Without this, a file that was cut short would look like a shorter sweep.
  decoder.finish()

  Console.print("{cells} cells, of which {gaps} have no return and {jumps} are at a jump")
  Console.print("{4 * cells} bytes became {card.size}")
}

fn salvage(card: [u8]) {
  var salvager = Salvager(), saved = 0
  for sector in card.chunks(sector_size) {
    salvager.push(sector)
    while salvager.next() is some(piece) {
      match piece {
        :row(_, _) => saved += 1
        :loss(loss) => Console.print("a bad sector lost {loss.rows} rows from row {loss.first_row}")
      }
    }
  }

  if salvager.finish() is some(row_count) {
    Console.print("{saved} of {row_count} rows were salvaged")
  } else {
    Console.print("{saved} rows were salvaged, and more may be lost at the end")
  }
}
