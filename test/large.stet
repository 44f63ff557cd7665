// Checks every cell of a large sweep, of the widest one that the format allows, and of a tall one.
// Then reads back a header of several megabytes.

import cavescan { Allowance, Area, Decoder, Settings, Strips }
import ../bench/trial

fn main() {
  bits = trial.run(4000, 1600).bits_per_cell
  if bits > 1.0 { panic("the cave took {bits} bits a cell") }

  _ = trial.run(cavescan.max_columns, 5)
  _ = trial.run(cavescan.max_columns, 3, Strips { rows: 2, sweep_number: 1 })
  _ = trial.run(12, 100_000)
  read_back_areas(1_000_000)
}

// The chunks are small, so this would take hours if each one made the decoder start again.
fn read_back_areas(count: Size) {
  settings = Settings {
    columns: 1000,
    tolerance: Allowance { fixed: 20 },
    jump: Allowance { fixed: 500 },
    excavations: List.filled_by(count, i => {
      Area { first_row: u32(i / 250), first_column: u32(i % 250 * 4), rows: 1, columns: 3 }
    }),
  }

  var decoder = Decoder()
  for chunk in cavescan.encode(settings, []).chunks(16) {
    decoder.push(chunk)
    if decoder.next_row() is not none { panic("an empty sweep had a row") }
  }

  decoder.finish()
  found = decoder.settings() else panic("the header didn't come back")
  if found != settings { panic("the header came back changed") }
}
