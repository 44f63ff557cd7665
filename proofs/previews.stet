// The terms that preview.stet's claims are stated in. None of this is built or stored.

part of cavescan

// The true distances of row y. Past the last row, there are none.
spec fn scanned_row(history: History, y: Int) -> List<u32> {
  if 0 <= y < history.rows.size { history.rows[y].scanned } else { [] }
}

// What ordinary reading gives for row y.
spec fn restored_row(history: History, y: Int) -> List<u32> {
  scanned = scanned_row(history, y)
  range_list(0, scanned.size).map(x => rounded(history.settings, y, x, scanned[x]))
}

// Whether a preview's row keeps the rules, for the sweep's rows y and y + 1.
spec fn is_previewed(history: History, y: Int, row: [u32]) -> Bool {
  0 <= y < history.rows.size
    and row.size == (history.settings.columns + 1) / 2
    and every x in 0..row.size {
      scanned = block_of(scanned_row(history, y), scanned_row(history, y + 1), x)
      restored = block_of(restored_row(history, y), restored_row(history, y + 1), x)
      is_shown(row[x], scanned, restored, history.settings.jump)
    }
}

spec fn has_points(history: History, y: Int, points: [Point]) -> Bool {
  0 <= y < history.rows.size
    and stand_for(points, history.above(y), scanned_row(history, y), history.settings.jump)
    and distances_of(points) == restored_row(history, y)
}

// Whether these are the sweep's next two rows, or its last row and an empty one.
spec fn Progress.is_before_pair(self, settings: Settings, upper: [Point], lower: [Point]) -> Bool {
  @history.is_valid()
    and @history.settings == settings
    and has_points(@history, @rows, upper)
    and (has_points(@history, @rows + 1, lower)
      or lower.is_empty() and @rows + 1 == @history.rows.size)
}

proof fn pair_is_true(progress: Progress, upper: [Point], lower: [Point]) {
  spec history = progress.history
  spec y = progress.rows

  require progress.is_before_pair(history.settings, upper, lower)

  claim TrueRows {
    above: history.above(y),
    upper: scanned_row(history, y),
    lower: scanned_row(history, y + 1),
  }.are_restored_as(upper, lower, history.settings.jump)

  claim distances_of(lower) == restored_row(history, y + 1)
}

spec fn Progress.after_preview_rows(self, count: Int) -> Progress {
  Progress { ..self, rows: min(@rows + 2 * count, @history.rows.size) }
}

// Whether the preview has been given for that many of the sweep's rows, and no more.
spec fn Previewer.is_at(self, progress: Progress) -> Bool {
  points =
    @upper else return @decoder.is_at(progress) and (progress.rows % 2 == 0 or @decoder.has_ended())

  progress.rows % 2 == 0
    and has_points(progress.history, progress.rows, points)
    and @decoder.is_at(Progress { ..progress, rows: progress.rows + 1 })
}

// What `next_row` has to do: return the next row within the rules, or else wait for bytes that are
// still to come, or else have returned them all.
spec fn Previewer.has_answered(self, before: Progress, answer: List<u32>?) -> Bool {
  if answer is some(row) {
    before.rows % 2 == 0
      and is_previewed(before.history, before.rows, row)
      and @is_at(before.after_preview_rows(1))
  } else {
    @is_at(before)
      and @decoder.has_ended() == before.to_come.is_empty()
      and (before.rows == before.history.rows.size or not before.to_come.is_empty())
  }
}

// This gets smaller with each row that's returned.
spec fn Previewer.work_left(self) -> Int {
  @decoder.file.frames.unread().size + Int(@upper is not none)
}
