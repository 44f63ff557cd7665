// Rule 7 at full size: short sweeps and tall ones are coded and decoded within the same memory.
// Keeping one byte for each row would go over the first limit, and a bit for each cell the second.

import cavescan { Columns }
import tasks
import ../bench/trial

fn main() {
  for rows in [u32(100), 1_000_000] { run_within(192 << 10, 12, rows) }
  for rows in [u32(100), 5000] { run_within(512 << 10, 2000, rows) }
}

fn run_within(memory: Size, columns: Columns, rows: u32) {
  _ = tasks.isolated(limits: tasks.Limits { memory }, () => trial.run(columns, rows))
}
