// Rules 1 to 5 of NOTES.md, as the claims state them. Nothing here calls the code that it judges.

import ./jumps { Cell }
import ./settings { Allowance, Area, Settings }

pub spec fn is_within(error: Int, allowance: Allowance, distance: Int) -> Bool {
  error.abs() * 1_000_000 <= allowance.fixed * 1_000_000 + distance * allowance.ppm
}

pub spec fn is_excavated(areas: [Area], row: Int, column: Int) -> Bool {
  areas.any(
    area => 0 <= row - area.first_row < area.rows and 0 <= column - area.first_column < area.columns
  )
}

pub spec fn are_a_jump_apart(a: Int, b: Int, jump: Allowance) -> Bool {
  a != 0 and b != 0 and not is_within(a - b, jump, max(a, b))
}

// Whether two cells that share an edge are on one surface.
pub spec fn are_joined(a: Int, b: Int, jump: Allowance) -> Bool {
  a != 0 and b != 0 and is_within(a - b, jump, max(a, b))
}

// Whether the distance in row y and column x came back close enough, and is missing only if it was.
pub spec fn is_kept(settings: Settings, y: Int, x: Int, scanned: Int, restored: Int) -> Bool {
  error = restored - scanned
  (restored == 0) == (scanned == 0)
    and is_within(error, settings.tolerance, scanned)
    and is_within(4 * error, settings.jump, scanned)
    and (not is_excavated(settings.excavations, y, x)
      or is_within(error, settings.excavation_tolerance, scanned))
}

// Whether a cell says just what the true distances do. Off the grid, they're 0.
pub spec fn is_marked(cell: Cell, here: Int, left: Int, above: Int, jump: Allowance) -> Bool {
  (cell is :missing) == (here == 0)
    and (cell is :jump_left | :jump_both) == are_a_jump_apart(here, left, jump)
    and (cell is :jump_above | :jump_both) == are_a_jump_apart(here, above, jump)
}

pub spec fn is_row_marked(above: [u32], row: [u32], jump: Allowance, cells: [Cell]) -> Bool {
  above.size == row.size and cells.size == row.size and every x in 0..row.size {
    is_marked(cells[x], row[x], if x > 0 { row[x - 1] } else { 0 }, above[x], jump)
  }
}

pub spec fn is_row_kept(settings: Settings, y: Int, scanned: [u32], restored: [u32]) -> Bool {
  restored.size == scanned.size
    and every x in 0..scanned.size { is_kept(settings, y, x, scanned[x], restored[x]) }
}

// Row y of a list that holds the rows one after another.
pub spec fn row_of<T: Exact>(grid: [T], columns: Int, y: Int) -> List<T> {
  opaque
  start = y * columns
  if 0 <= start <= start + columns <= grid.size { grid[start..start + columns] } else { [] }
}

pub proof fn one_more_row<T: Exact>(grid: [T], row: [T], rows: Int) {
  require rows >= 0, grid.size == rows * row.size
  claim row_of(grid + row, row.size, rows) == row
  claim every y in 0..rows { row_of(grid + row, row.size, y) == row_of(grid, row.size, y) }
}
