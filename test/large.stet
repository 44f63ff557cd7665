// Checks every cell of a large sweep, of the widest one that the format allows, and of a tall one.

import cavescan
import ../bench/trial

fn main() {
  bits = trial.run(4000, 1600).bits_per_cell
  if bits > 1.0 { panic("the cave took {bits} bits a cell") }

  _ = trial.run(cavescan.max_columns, 5)
  _ = trial.run(12, 100_000)
}
