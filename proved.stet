// The rules about rounding, stated for the calls that the encoder and the decoder make. Between
// those calls the levels are packed into bytes, and it's only tested that they come back unchanged.

import ./coder/rounding { Rounder, mark_excavations }
import ./coder/rules { is_row_kept, is_within }
import ./coder/settings { Settings }

// Returns a row as the decoder would restore it.
pub fn rounded_row(settings: Settings, row: Size, scanned: [u32]) -> List<u32>? {
  require scanned.size == settings.columns, settings.find_stray_excavation() is none
  claim result is some(restored) and is_row_kept(settings, row, scanned, restored)

  var excavated = List.filled(scanned.size, false), levels = List.filled(scanned.size, u32(0))
  mark_excavations(settings, row, edit excavated)
  rounder = Rounder(settings)
  rounder.round(scanned, excavated, edit levels)
  rounder.restore(levels, excavated)
}

// Take any two returns, in any rows, that are a jump apart. Neither is restored to the middle half
// of the gap between them.
pub proof fn the_gap_stays_empty(
  settings: Settings,
  row_a: Size,
  a: [u32],
  i: Size,
  row_b: Size,
  b: [u32],
  j: Size,
) {
  require a.size == settings.columns, b.size == settings.columns, i < a.size, j < b.size
  require settings.find_stray_excavation() is none
  require 0 < a[i] < b[j], not is_within(b[j] - a[i], settings.jump, b[j])
  claim rounded_row(settings, row_a, a) is some(ledge) and 4 * (ledge[i] - a[i]) < b[j] - a[i]
  claim rounded_row(settings, row_b, b) is some(wall) and 4 * (b[j] - wall[j]) < b[j] - a[i]
}
