// Predicts a cell's level from the neighbors that are on its own surface.
//
//     above_left   above   above_right
//     left         (cell)

import ./jumps { Cell }

// Everything about a row that's known before its levels are.
pub data Outline { cells: List<Cell>, excavated: List<Bool> } where cells.size == excavated.size

// A row in which nothing has returned, like the one above the first.
pub fn Outline.new(columns: Size) -> Outline {
  Outline { cells: List.filled(columns, Cell.missing), excavated: List.filled(columns, false) }
}

// Two cells are joined if both returned and no jump is between them. Levels on different ladders
// can't be compared, so the border of an excavation separates cells too.
inline fn joins_left(row: Outline, x: Size) -> Bool {
  require 0 < x < row.cells.size

  have_returned = (row.cells[x] != :missing) & (row.cells[x - 1] != :missing)
  have_returned & (row.excavated[x] == row.excavated[x - 1]) & (not row.cells[x].has_jump_left())
}

inline fn joins_above(above: Outline, row: Outline, x: Size) -> Bool {
  require x < row.cells.size, above.cells.size == row.cells.size

  have_returned = (row.cells[x] != :missing) & (above.cells[x] != :missing)
  have_returned & (row.excavated[x] == above.excavated[x]) & (not row.cells[x].has_jump_above())
}

// Which neighbors a cell may be predicted from. `both` is left and above, `square` adds above_left,
// and `full` adds above_right.
pub type Reach = nothing | left | above | both | square | full

pub inline fn reach_at(above: Outline, row: Outline, x: Size) -> Reach {
  require x < row.cells.size, above.cells.size == row.cells.size

  has_left = x > 0 and joins_left(row, x)
  has_above = joins_above(above, row, x)
  has_square = x > 0 and (joins_left(above, x) & joins_above(above, row, x - 1))
  has_right = x + 1 < row.cells.size and joins_left(above, x + 1)
  if has_left & has_above {
    if has_square {
      if has_right { :full } else { :square }
    } else {
      :both
    }
  } else {
    if has_left { :left } else if has_above { :above } else { :nothing }
  }
}

// No reach goes off the grid, and a cell with no return reaches nothing.
pub spec fn reaches_fit(cells: [Cell], reaches: [Reach]) -> Bool {
  cells.size == reaches.size and every x in 0..reaches.size {
    (x > 0 or reaches[x] is :nothing | :above)
      and (x + 1 < reaches.size or reaches[x] is not :full)
      and (cells[x] is not :missing or reaches[x] is :nothing)
  }
}

pub simd fn find_reaches(above: Outline, row: Outline, edit reaches: [Reach]) {
  require reaches.size > 0, above.cells.size == reaches.size, row.cells.size == reaches.size
  claim every x in 0..reaches.size { reaches[x] == reach_at(above, row, x) }
  claim reaches_fit(row.cells, reaches)

  // The ends are done apart, so that the loop has no tests for them and can be vectorized.
  last = reaches.size - 1
  reaches[0] = reach_at(above, row, 0)
  for x in 1..last { reaches[x] = reach_at(above, row, x) }
  reaches[last] = reach_at(above, row, last)
}

// A running mean of how far predictions have missed on this part of a surface.
pub type Roughness = u32 where it < 1 << 21

pub data Sample { level: u32 = 0, roughness: Roughness = 0 }

pub data Neighbors { left: Sample, above_left: Sample, above: Sample, above_right: Sample }

// `quarters` is the level times 4. It may be off either end of the ladder.
pub data Prediction { quarters: Quarters, roughness: Roughness }

pub type Quarters = Int where -(1 << 35) <= it <= 1 << 35

// Returns none for a cell that starts a surface.
pub inline fn predict(reach: Reach, near: Neighbors) -> Prediction? {
  left = Int(near.left.level)
  above_left = Int(near.above_left.level)
  above = Int(near.above.level)
  above_right = Int(near.above_right.level)
  match reach {
    // This is nearly the plane through the neighbors, but passes on much less of their noise.
    :full => Prediction {
      quarters: 3 * left + 2 * above - 2 * above_left + above_right,
      roughness: mean_roughness(near.left, near.above_right),
    }
    :square => Prediction {
      quarters: 4 * (left + above - above_left),
      roughness: mean_roughness(near.left, near.above),
    }
    :both => Prediction {
      quarters: 2 * (left + above),
      roughness: mean_roughness(near.left, near.above),
    }
    :left => Prediction { quarters: 4 * left, roughness: near.left.roughness }
    :above => Prediction { quarters: 4 * above, roughness: near.above.roughness }
    :nothing => none
  }
}

inline fn mean_roughness(a: Sample, b: Sample) -> Roughness { (a.roughness + b.roughness) / 2 }

// Whether a cell's left edge, or its top edge, has a return on each side and no marked jump.
spec fn is_open_left(row: [Cell], x: Int) -> Bool {
  0 < x < row.size and row[x] is :continuous | :jump_above and row[x - 1] is not :missing
}

spec fn is_open_above(above: [Cell], row: [Cell], x: Int) -> Bool {
  0 <= x < row.size and row[x] is :continuous | :jump_left and above[x] is not :missing
}

// Let the neighbors change in any way, apart from those that the cell reaches through open edges.
// Its prediction stays the same.
pub proof fn no_prediction_crosses_a_jump(
  above: Outline,
  row: Outline,
  x: Size,
  a: Neighbors,
  b: Neighbors,
) {
  require x < row.cells.size, above.cells.size == row.cells.size
  require a.left == b.left or not is_open_left(row.cells, x)
  require a.above == b.above or not is_open_above(above.cells, row.cells, x)
  require a.above_left == b.above_left
    or not (is_open_left(row.cells, x)
      and is_open_above(above.cells, row.cells, x)
      and is_open_left(above.cells, x)
      and is_open_above(above.cells, row.cells, x - 1))
  require a.above_right == b.above_right
    or not (is_open_above(above.cells, row.cells, x) and is_open_left(above.cells, x + 1))
  claim predict(reach_at(above, row, x), a) == predict(reach_at(above, row, x), b)
}
