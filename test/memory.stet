// Rule 7 at full size: short sweeps and tall ones are coded and decoded within the same memory.
// Keeping one byte for each row would go over the first limit, and a bit for each cell the second.

import ../bench/trial
import ../tests/helpers/limits { little_memory, run_within }

fn main() {
  for rows in [u32(100), 1_000_000] { _ = run_within(little_memory, () => trial.run(12, rows)) }
  for rows in [u32(100), 5000] { _ = run_within(512 << 10, () => trial.run(2000, rows)) }
}
