// The rules of NOTES.md, for the calls that a user makes. They rest on the claims of `Encoder` and
// `Decoder`, which say the same of a file that's written by rows and pushed in any chunks.

import ./cavescan { Salvager, Settings, Sweep, decode, encode }
import ./coder/rounding { rounded }
import ./coder/rules { is_kept, is_cell_true, is_within, row_of }

// The excavations are on the grid, and the distances fill whole rows.
spec fn is_sweep(settings: Settings, scanned: [u32]) -> Bool {
  scanned.size % settings.columns == 0
    and every area in settings.excavations { area.first_column + area.columns <= settings.columns }
}

pub fn round_trip(settings: Settings, scanned: [u32]) -> Sweep {
  spec columns = settings.columns

  // Every sweep can be coded and decoded, and keeps its settings and its size.
  claim succeeds == is_sweep(settings, scanned)
  claim if succeeds {
    result.settings == settings
      and result.distances.size == scanned.size
      and result.cells.size == scanned.size
  }

  // Rules 1 to 3.
  claim if succeeds {
    every i in 0..scanned.size {
      is_kept(settings, i / columns, i % columns, scanned[i], result.distances[i])
    }
  }

  // Rule 4. Take any two returns, in any rows, that are a jump apart. Neither is restored to the
  // middle half of the gap between them.
  claim if succeeds {
    every ledge in 0..scanned.size {
      every wall in 0..scanned.size {
        gap = scanned[wall] - scanned[ledge]
        if scanned[ledge] > 0 and gap > 0 and not is_within(gap, settings.jump, scanned[wall]) {
          4 * (result.distances[ledge] - scanned[ledge]) < gap
            and 4 * (scanned[wall] - result.distances[wall]) < gap
        }
      }
    }
  }

  // The jumps come back marked where the true distances have them, and nowhere else.
  claim if succeeds {
    every i in 0..scanned.size {
      left = if i % columns > 0 { scanned[i - 1] } else { 0 }
      above = if i >= columns { scanned[i - columns] } else { 0 }
      is_cell_true(result.cells[i], scanned[i], left, above, settings.jump)
    }
  }

  // A restored distance depends on no strip, and on no other cell.
  claim if succeeds {
    every i in 0..scanned.size {
      result.distances[i] == rounded(settings, i / columns, i % columns, scanned[i])
    }
  }

  sweep = decode(encode(settings, scanned))
  prove every i in 0..scanned.size {
    is_kept(settings, i / columns, i % columns, scanned[i], sweep.distances[i])
      and sweep.distances[i] == rounded(settings, i / columns, i % columns, scanned[i])
  } by {
    cell_in_row(scanned, columns, i)
    cell_in_row(sweep.distances, columns, i)
  }

  prove every i in 0..scanned.size {
    left = if i % columns > 0 { scanned[i - 1] } else { 0 }
    above = if i >= columns { scanned[i - columns] } else { 0 }
    is_cell_true(sweep.cells[i], scanned[i], left, above, settings.jump)
  } by {
    cell_in_row(scanned, columns, i)
    cell_in_row(sweep.cells, columns, i)
  }

  sweep
}

// Rule 10.
pub fn with_and_without_strips(settings: Settings, scanned: [u32]) -> (Sweep, Sweep) {
  claim succeeds == is_sweep(settings, scanned)
  claim if succeeds {
    result.0.distances == result.1.distances and result.0.cells == result.1.cells
  }

  (round_trip(settings, scanned), round_trip(Settings { ..settings, strips: none }, scanned))
}

// Rule 6, for a file that's unfinished: however it's cut short, it's never read as a smaller sweep.
pub fn is_refused_when_cut(settings: Settings, scanned: [u32], size: Size) -> Bool {
  claim if succeeds { result }

  file = encode(settings, scanned)
  if size >= file.size { return true }
  _ = decode(file[..size]) catch _ { return true }
  false
}

// Rule 12. If the settings can be read after `CAVE`, any other four bytes get the same first
// answer, and leave the salvager in the same state. So every later answer is the same too.
pub fn ignores_letters(
  letters: [u8; 4],
  rest: [u8],
  first_row: Size,
  rows: Size,
) -> ProofOnly<Bool> {
  claim succeeds and result

  var right = Salvager(none, first_row, rows), other = Salvager(none, first_row, rows)
  right.push(concat(["CAVE", rest]))
  other.push(concat([letters, rest]))
  prove other.has_same_reader(right)
  expected = right.next() catch _ { none }
  found = other.next() catch _ { return proof_only(right.settings() is none) }
  if right.settings() is none {
    return proof_only(other.settings() is none and found is none)
  }

  prove other.settings() is not none
  prove identical(other, right)
  proof_only(found == expected and identical(other, right))
}

proof fn cell_in_row<T: Exact>(grid: [T], columns: Int, i: Int) {
  require columns > 0, grid.size % columns == 0, 0 <= i < grid.size

  spec y = i / columns
  spec x = i % columns
  claim (y + 1) * columns <= grid.size and (y > 0) == (i >= columns)
  claim row_of(grid, columns, y).size == columns and row_of(grid, columns, y)[x] == grid[i]
  claim if x > 0 { row_of(grid, columns, y)[x - 1] == grid[i - 1] }
  claim if y > 0 { row_of(grid, columns, y - 1).get(x) == grid[i - columns] }
}
