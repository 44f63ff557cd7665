// Rule 7 at full size: short sweeps and tall ones are previewed within the same memory. Keeping
// one byte for each row would go over the first limit, and a bit for each cell the second. Then it
// previews the widest sweep that the format allows.

import cavescan { Columns, Encoder, Previewer, Settings, Strips }
import ../bench/trial
import ../demo/cave { Scanner }
import ../tests/helpers/limits { little_memory, run_within }

fn main() {
  for rows in [u32(101), 1_000_001] { run_within(little_memory, () => run(12, rows)) }
  for rows in [u32(101), 5001] { run_within(640 << 10, () => run(2001, rows)) }
  run(cavescan.max_columns, 3, Strips { rows: 1, sweep_number: 1 })
}

fn run(columns: Columns, rows: u32, strips: Strips? = none) {
  settings = Settings { ..trial.settings_for(columns, rows), strips }
  var scanner = Scanner(columns, rows), encoder = Encoder(settings), previewer = Previewer()
  var cells = 0
  for y in 0..Int(rows) {
    previewer.push(encoder.add_row(scanner.scan_row(y)))
    while previewer.next_row() is some(row) { cells += row.size }
  }

  previewer.push(encoder.finish())
  while previewer.next_row() is some(row) { cells += row.size }
  previewer.finish()
  if cells != columns.ceil_div(2) * Int(rows).ceil_div(2) {
    panic("{rows} rows of {columns} cells had a preview of {cells}")
  }
}
