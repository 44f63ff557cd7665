// The terms that cavescan.stet's claims are stated in. None of this is built or stored.

part of cavescan

// What goes in the frames from row y to the end, after a frame whose checksum is `link`. `rows` are
// those rows' bytes, and `is_after_mark` says that the first one's mark has been put already.
spec fn payloads_from(
  settings: Settings,
  rows: [List<u8>],
  y: Int,
  link: u32,
  is_after_mark: Bool,
) -> List<List<u8>> {
  decreases (rows.size, Int(not is_after_mark))
  claim not result.is_empty()

  row = rows.first() else return [last_payload_bytes(tag_for(settings), y, link)]
  if not is_after_mark
      and tag_for(settings) is some(tag)
      and settings.strips is some(strips)
      and y % strips.rows == 0 {
    mark = mark_bytes(tag, :strip, y, link)
    return [mark] + payloads_from(settings, rows, y, checksum_after(link, mark), true)
  }

  [row] + payloads_from(settings, rows[1..], y + 1, checksum_after(link, row), false)
}

// What goes in all the frames, for rows with these bytes.
spec fn payloads_of(settings: Settings, rows: [List<u8>]) -> List<List<u8>> {
  header = header_bytes(settings)
  [header] + payloads_from(settings, rows, 0, checksum_after(0, header), false)
}

spec fn row_bytes(history: History) -> List<List<u8>> { history.rows.map(row => row.bytes) }

// The whole file, once the encoder has finished.
spec fn file_of(history: History) -> List<u8> {
  file_bytes(version_of(history.settings), payloads_of(history.settings, row_bytes(history)))
}

// The bytes of rows that have yet to be added.
spec data Later { rows: List<List<u8>> }

// Whether the frames are the start of the history's file, whatever rows come later.
spec fn has_written(frames: FrameWriter, history: History) -> Bool {
  frames.version == version_of(history.settings) and every later: Later {
    payloads_of(history.settings, row_bytes(history) + later.rows)
      == frames.payloads
        + payloads_from(history.settings, later.rows, history.rows.size, frames.checksum, false)
  }
}

proof fn written_before(frames: FrameWriter, history: History, later: Later) {
  require has_written(frames, history)
  claim payloads_of(history.settings, row_bytes(history) + later.rows)
    == frames.payloads
      + payloads_from(history.settings, later.rows, history.rows.size, frames.checksum, false)
}

// Whether an encoder could have done this, and its file isn't too large for any list to hold.
spec fn is_readable(history: History) -> Bool {
  history.is_valid() and file_of(history).size <= system.no_limit
}

// How far a decoder has got in an encoder's file: the rows it has read, and what isn't pushed.
spec data Progress { history: History, rows: Int, to_come: List<u8> }

spec fn Progress.remainder(self, payloads: [List<u8>]) -> Remainder {
  Remainder { version: version_of(@history.settings), payloads, to_come: @to_come }
}

// Whether the decoder has read that much of the file, and holds the rest of what was pushed.
spec fn Decoder.has_read(self, progress: Progress) -> Bool {
  Progress { history, rows, to_come } = progress
  if @file.failure is not none { return false }
  if not history.is_valid() or header_bytes(history.settings).size > system.no_limit {
    return false
  }

  decoder = @rows
    else return @stage is :reading
      and rows == 0
      and @file.frames.checksum == 0
      and @file.frames.awaits(progress.remainder(payloads_of(history.settings, row_bytes(history))))

  decoder.is_before(history, rows) and @tag == tag_for(history.settings) and match @stage {
    :reading | :after_mark => (@stage is :reading or rows < history.rows.size)
      and @file.frames.awaits(
        progress.remainder(
          payloads_from(
            history.settings,
            row_bytes(history)[rows..],
            rows,
            @file.frames.checksum,
            @stage is :after_mark,
          )
        )
      )
    :ended => rows == history.rows.size and @file.frames.unread().is_empty() and to_come.is_empty()
  }
}

// Whether the caller has also been given each of those rows.
spec fn Decoder.is_at(self, progress: Progress) -> Bool {
  @has_read(progress) and not @has_discarded_rows
}

// Whether `next_row` will fail from now on.
spec fn Decoder.refuses_rows(self) -> Bool { @file.failure is not none or @has_discarded_rows }

// What `next_row` has to do: return the next row within the rules, or else wait for bytes that are
// still to come, or else be at the end.
spec fn Decoder.has_answered(self, before: Progress, answer: Row?) -> Bool {
  if answer is some(row) {
    before.history.is_restored(before.rows, row.distances, row.cells)
      and @has_read(Progress { ..before, rows: before.rows + 1 })
  } else {
    @has_read(before) and @has_ended() == before.to_come.is_empty()
  }
}

// Whether an encoder with these settings was given just these distances.
spec fn is_history_of(history: History, settings: Settings, distances: [u32]) -> Bool {
  history.is_valid()
    and history.settings == settings
    and distances.size == history.rows.size * settings.columns
    and every y in 0..history.rows.size {
      history.rows[y].scanned == row_of(distances, settings.columns, y)
    }
}

// Whether the lists hold just the history's first rows, each restored within the rules.
spec fn has_rows(history: History, count: Int, distances: [u32], cells: [Cell]) -> Bool {
  columns = history.settings.columns
  distances.size == count * columns and cells.size == count * columns and every y in 0..count {
    history.is_restored(y, row_of(distances, columns, y), row_of(cells, columns, y))
  }
}
