// Times a sweep of the demo's cave. It takes the columns and the rows.

import cavescan
import ./trial

fn main() -> u8 {
  [first, second] = Env.args() else return usage()
  columns = first.to_int() else return usage()
  rows = second.to_int() else return usage()
  if not (1 <= columns <= cavescan.max_columns and 1 <= rows <= u32.max_value()) { return usage() }

  measured = trial.run(columns, u32(rows))
  Console.print("{measured.bits_per_cell.to_fixed(3)} bits a cell")
  Console.print("encoding: {measured.encoding_ns_per_cell.to_fixed(1)} ns a cell")
  Console.print("decoding: {measured.decoding_ns_per_cell.to_fixed(1)} ns a cell")
  0
}

fn usage() -> u8 {
  Log.line("usage: bench COLUMNS ROWS")
  2
}
