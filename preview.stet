// Reads a sweep at half its size, for a screen that can't draw it all.

part of cavescan

// Push the file in chunks of any size, and after each, take rows until there are none.
//
// `upper` is a row that waits for its partner.
pub type Previewer { decoder: Decoder, upper: List<Point>? }

pub fn Previewer.new() -> Previewer {
  claim every history: History {
    if is_readable(history) {
      result.is_at(Progress { history, rows: 0, to_come: file_of(history) })
    }
  }

  Previewer { decoder: Decoder(), upper: none }
}

pub fn Previewer.push(edit self, bytes: [u8]) {
  claim every progress: Progress {
    if (old self).is_at(progress) and progress.to_come.starts_with(bytes) {
      @is_at(Progress { ..progress, to_come: progress.to_come[bytes.size..] })
    }
  }

  @decoder.push(bytes)
}

// Returns the full sweep's settings, or none until `next_row` has read the header.
pub fn Previewer.settings(self) -> read Settings? { @decoder.settings() }

// Returns a distance for each block of 2 rows and 2 columns. That's the mean of its returns, or if
// it has a jump, of those on its nearest surface. Returns none if it needs more bytes, or the sweep
// has ended. It fails as a `Decoder` does, after the rows that were ready.
pub fn Previewer.next_row(edit self) -> List<u32>? fails DecodeError {
  claim every progress: Progress {
    if (old self).is_at(progress) { succeeds and @has_answered(progress, result) }
  }

  claim if succeeds and result is not none { @work_left() < (old self).work_left() }
  claim terminates

  if @upper is none { @upper = try @decoder.next_points() }
  lower = @decoder.next_points() catch :trailing_bytes(_) {
    // The end was read, so the last row is ready. The decoder will fail again on the next call.
    return @halve_with([])
  }

  if lower is some(points) { return @halve_with(points) }
  if @decoder.has_ended() { @halve_with([]) } else { none }
}

// Fails unless the whole of one sweep has been pushed. Rows that weren't taken are discarded, as by
// `Decoder.finish`, but one that still waits for its partner is kept.
pub fn Previewer.finish(edit self) fails DecodeError {
  claim every progress: Progress {
    if (old self).is_at(progress) { succeeds == progress.to_come.is_empty() }
  }

  claim terminates

  // Once one preview row is lost, so are all the rest, and the decoder can discard them unhalved.
  untaken = @next_row() catch :rows_discarded { none }
  if untaken is not none { @decoder.note_discarded_row() }
  @decoder.finish()
}

// Returns none if no row is waiting.
fn Previewer.halve_with(edit self, lower: [Point]) -> List<u32>? {
  claim @upper is none and identical(@decoder, old @decoder)
  claim (result is none) == (old @upper is none)
  claim every progress: Progress {
    if old @upper is some(points)
        and @decoder.rows is some(decoder)
        and progress.is_before_pair(decoder.settings(), points, lower) {
      result is some(row) and is_previewed(progress.history, progress.rows, row)
    }
  }

  upper = try @upper.take()
  settings = @settings() else panic("a row can't come before its header")
  row = halve(upper, lower, settings.jump)
  prove every progress: Progress {
    if progress.is_before_pair(settings, upper, lower) {
      is_previewed(progress.history, progress.rows, row)
    }
  } by {
    if progress.is_before_pair(settings, upper, lower) { pair_is_true(progress, upper, lower) }
  }

  row
}
