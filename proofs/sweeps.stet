// The terms that cavescan.stet's claims are stated in. None of this is built or stored.

part of cavescan

// What goes in the frames, apart from the empty one at the end.
spec fn payloads_of(history: History) -> List<List<u8>> {
  [header_bytes(history.settings)] + history.rows.map(row => row.bytes)
}

// The whole file, once the encoder has finished.
spec fn file_of(history: History) -> List<u8> {
  file_bytes(version_of(history.settings), payloads_of(history) + [[]])
}

// Whether an encoder could have done this, and its file isn't too large for any list to hold.
spec fn is_readable(history: History) -> Bool {
  history.is_valid() and file_of(history).size <= system.no_limit
}

// How far a decoder has got in an encoder's file: the rows it has returned, and what isn't pushed.
spec data Progress { history: History, rows: Int, to_come: List<u8> }

spec fn Progress.remainder(self, frames_read: Int) -> Remainder {
  payloads = payloads_of(@history) + [[]]
  Remainder {
    version: version_of(@history.settings),
    payloads: payloads[frames_read.clamp(0, payloads.size)..],
    to_come: @to_come,
  }
}

// Whether the decoder has read that much of the file, and holds the rest of what was pushed.
spec fn Decoder.is_at(self, progress: Progress) -> Bool {
  Progress { history, rows, to_come } = progress
  if @has_discarded_rows { return false }
  if not history.is_valid() or header_bytes(history.settings).size > system.no_limit {
    return false
  }

  decoder =
    @rows else return @stage is :reading and rows == 0 and @frames.awaits(progress.remainder(0))

  decoder.is_before(history, rows) and match @stage {
    :reading => @frames.awaits(progress.remainder(rows + 1))
    :marked => false
    :ended => rows == history.rows.size and @frames.unread().is_empty() and to_come.is_empty()
    :failed(_) => false
  }
}

// Whether `next_row` will fail from now on.
spec fn Decoder.refuses_rows(self) -> Bool { @stage is :failed(_) or @has_discarded_rows }

// What `next_row` has to do: return the next row within the rules, or else wait for bytes that are
// still to come, or else be at the end.
spec fn Decoder.has_answered(self, before: Progress, answer: Row?) -> Bool {
  if answer is some(row) {
    before.history.is_restored(before.rows, row.distances, row.cells)
      and @is_at(Progress { ..before, rows: before.rows + 1 })
  } else {
    @is_at(before) and (@stage is :ended) == before.to_come.is_empty()
  }
}

// Whether an encoder with these settings was given just these distances.
spec fn is_history_of(history: History, settings: Settings, distances: [u32]) -> Bool {
  history.is_valid()
    and history.settings == settings
    and distances.size == history.rows.size * settings.columns
    and every y in 0..history.rows.size {
      history.rows[y].scanned == row_of(distances, settings.columns, y)
    }
}

// Whether the lists hold just the history's first rows, each restored within the rules.
spec fn has_rows(history: History, count: Int, distances: [u32], cells: [Cell]) -> Bool {
  columns = history.settings.columns
  distances.size == count * columns and cells.size == count * columns and every y in 0..count {
    history.is_restored(y, row_of(distances, columns, y), row_of(cells, columns, y))
  }
}
