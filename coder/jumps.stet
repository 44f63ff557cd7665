// Separates surfaces, by marking each edge between two cells where the distance jumps.

import ./rules { are_a_jump_apart, are_cells_true }
import ./settings { Allowance, million, no_return }

// What a cell holds. A jump is marked on the later of its two cells, so it's either on the edge to
// the left or on the edge above. An edge beside a missing return is never a jump.
pub type Cell = missing | continuous | jump_left | jump_above | jump_both

pub inline fn Cell.has_jump_left(self) -> Bool { (self == :jump_left) | (self == :jump_both) }

pub inline fn Cell.has_jump_above(self) -> Bool { (self == :jump_above) | (self == :jump_both) }

// This multiplies where `Allowance.at` divides, and has no branches, so that it can be vectorized.
inline fn is_jump(a: u32, b: u32, jump: Allowance) -> Bool {
  claim result == are_a_jump_apart(a, b, jump)

  near = min(a, b)
  far = max(a, b)
  excess = max(far - near, jump.fixed) - jump.fixed
  (near != no_return) & (u64(excess) * million > u64(far) * u64(jump.ppm))
}

inline fn classify(here: u32, left: u32, above: u32, jump: Allowance) -> Cell {
  // A chain of tests on one byte is vectorized, where a table or nested tests aren't.
  jumps = u8(is_jump(here, left, jump)) + 2 * u8(is_jump(here, above, jump))
  if here == no_return {
    :missing
  } else if jumps == 0 {
    :continuous
  } else if jumps == 1 {
    :jump_left
  } else if jumps == 2 {
    :jump_above
  } else {
    :jump_both
  }
}

// Takes true distances. Above the first row, nothing has returned.
pub simd fn mark_jumps(above: [u32], row: [u32], jump: Allowance, edit cells: [Cell]) {
  require row.size > 0, above.size == row.size, cells.size == row.size
  claim are_cells_true(above, row, jump, cells)

  cells[0] = classify(row[0], no_return, above[0], jump)
  for x in 1..row.size { cells[x] = classify(row[x], row[x - 1], above[x], jump) }
}
