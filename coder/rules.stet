// Rules 1 to 5 and 11 of NOTES.md, as the claims state them. Nothing here calls the code that it
// judges.

import ./jumps { Cell }
import ./settings { Allowance, Area, Settings }

pub spec fn is_within(error: Int, allowance: Allowance, distance: Int) -> Bool {
  error.abs() * 1_000_000 <= allowance.fixed * 1_000_000 + distance * allowance.ppm
}

pub spec fn is_excavated(areas: [Area], row: Int, column: Int) -> Bool {
  areas.any(
    area => 0 <= row - area.first_row < area.rows and 0 <= column - area.first_column < area.columns
  )
}

pub spec fn are_a_jump_apart(a: Int, b: Int, jump: Allowance) -> Bool {
  a != 0 and b != 0 and not is_within(a - b, jump, max(a, b))
}

// Whether two cells that share an edge are on one surface.
pub spec fn are_joined(a: Int, b: Int, jump: Allowance) -> Bool {
  a != 0 and b != 0 and is_within(a - b, jump, max(a, b))
}

// Whether the distance in row y and column x came back close enough, and is missing only if it was.
pub spec fn is_kept(settings: Settings, y: Int, x: Int, scanned: Int, restored: Int) -> Bool {
  error = restored - scanned
  (restored == 0) == (scanned == 0)
    and is_within(error, settings.tolerance, scanned)
    and is_within(4 * error, settings.jump, scanned)
    and (not is_excavated(settings.excavations, y, x)
      or is_within(error, settings.excavation_tolerance, scanned))
}

// Whether a cell says just what the true distances do. Off the grid, they're 0.
pub spec fn is_cell_true(cell: Cell, here: Int, left: Int, above: Int, jump: Allowance) -> Bool {
  (cell is :missing) == (here == 0)
    and (cell is :jump_left | :jump_both) == are_a_jump_apart(here, left, jump)
    and (cell is :jump_above | :jump_both) == are_a_jump_apart(here, above, jump)
}

pub spec fn are_cells_true(above: [u32], row: [u32], jump: Allowance, cells: [Cell]) -> Bool {
  above.size == row.size and cells.size == row.size and every x in 0..row.size {
    is_cell_true(cells[x], row[x], if x > 0 { row[x - 1] } else { 0 }, above[x], jump)
  }
}

pub spec fn is_row_kept(settings: Settings, y: Int, scanned: [u32], restored: [u32]) -> Bool {
  restored.size == scanned.size
    and every x in 0..scanned.size { is_kept(settings, y, x, scanned[x], restored[x]) }
}

// The distances of a preview's block x, in reading order. Off the grid, they're 0.
pub spec fn block_of(upper: [u32], lower: [u32], x: Int) -> [u32; 4] {
  [
    upper.get(2 * x) else 0,
    upper.get(2 * x + 1) else 0,
    lower.get(2 * x) else 0,
    lower.get(2 * x + 1) else 0,
  ]
}

// Whether a distance is in the middle half of a jump between two true distances.
pub spec fn is_in_gap(shown: Int, a: Int, b: Int, jump: Allowance) -> Bool {
  gap = (a - b).abs()
  are_a_jump_apart(a, b, jump) and 4 * (shown - min(a, b)) >= gap and 4 * (max(a, b) - shown) >= gap
}

// Whether what's shown for a block is a return, or is between two that aren't a jump apart.
pub spec fn is_on_a_surface(
  shown: Int,
  scanned: [u32; 4],
  restored: [u32; 4],
  jump: Allowance,
) -> Bool {
  any i in 0..4 {
    any j in 0..4 {
      are_joined(scanned[i], scanned[j], jump) and restored[i] <= shown <= restored[j]
    }
  }
}

// Whether it's in the middle of no jump, either at an edge or between two corners that are alone.
pub spec fn is_clear_of_gaps(shown: Int, scanned: [u32; 4], jump: Allowance) -> Bool {
  [a, b, c, d] = scanned
  not is_in_gap(shown, a, b, jump)
    and not is_in_gap(shown, c, d, jump)
    and not is_in_gap(shown, a, c, jump)
    and not is_in_gap(shown, b, d, jump)
    and not (b == 0 and c == 0 and is_in_gap(shown, a, d, jump))
    and not (a == 0 and d == 0 and is_in_gap(shown, b, c, jump))
}

// Whether a block has no jump at an edge, and its returns aren't just two opposite corners.
pub spec fn is_one_patch(scanned: [u32; 4], jump: Allowance) -> Bool {
  [a, b, c, d] = scanned
  not are_a_jump_apart(a, b, jump)
    and not are_a_jump_apart(c, d, jump)
    and not are_a_jump_apart(a, c, jump)
    and not are_a_jump_apart(b, d, jump)
    and not (a != 0 and d != 0 and b == 0 and c == 0)
    and not (b != 0 and c != 0 and a == 0 and d == 0)
}

// Whether it's the whole number that's nearest to the returns' mean, with halves up.
pub spec fn is_mean(shown: Int, restored: [u32; 4]) -> Bool {
  [a, b, c, d] = restored
  count = Int(a != 0) + Int(b != 0) + Int(c != 0) + Int(d != 0)
  (2 * shown - 1) * count <= 2 * (a + b + c + d) < (2 * shown + 1) * count
}

// Whether a preview's cell keeps the rules for its block.
pub spec fn is_shown(shown: Int, scanned: [u32; 4], restored: [u32; 4], jump: Allowance) -> Bool {
  if scanned == [0, 0, 0, 0] { return shown == 0 }
  shown != 0
    and is_on_a_surface(shown, scanned, restored, jump)
    and is_clear_of_gaps(shown, scanned, jump)
    and (not is_one_patch(scanned, jump) or is_mean(shown, restored))
}

// Row y of a list that holds the rows one after another.
pub spec fn row_of<T: Exact>(grid: [T], columns: Int, y: Int) -> List<T> {
  opaque
  start = y * columns
  if 0 <= start <= start + columns <= grid.size { grid[start..start + columns] } else { [] }
}

pub proof fn one_more_row<T: Exact>(grid: [T], row: [T], rows: Int) {
  require rows >= 0, grid.size == rows * row.size
  claim row_of(grid + row, row.size, rows) == row
  claim every y in 0..rows { row_of(grid + row, row.size, y) == row_of(grid, row.size, y) }
}
