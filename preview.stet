// Reads a sweep at half its size, for a screen that can't draw it all.

part of cavescan

// Push the file in chunks of any size, and after each, take rows until there are none.
//
// `upper` is a row that waits for its partner.
pub type Previewer { decoder: Decoder, upper: List<Point>? }

pub fn Previewer.new() -> Previewer { Previewer { decoder: Decoder(), upper: none } }

pub fn Previewer.push(edit self, bytes: [u8]) { @decoder.push(bytes) }

// Returns the full sweep's settings, or none until `next_row` has read the header.
pub fn Previewer.settings(self) -> read Settings? { @decoder.settings() }

// Returns a distance for each block of 2 rows and 2 columns. That's the mean of its returns, or if
// it has a jump, of those on its nearest surface. Returns none if it needs more bytes, or the sweep
// has ended. It fails as a `Decoder` does, after the rows that were ready.
pub fn Previewer.next_row(edit self) -> List<u32>? fails DecodeError {
  if @upper is none { @upper = try @decoder.next_points() }
  lower = @decoder.next_points() catch :trailing_bytes(_) {
    // The end was read, so the last row is ready. The decoder will fail again on the next call.
    return @halve_with([])
  }

  if lower is some(points) { return @halve_with(points) }
  if @decoder.stage is :ended { @halve_with([]) } else { none }
}

// Fails unless the whole of one sweep has been pushed. Rows that weren't taken are discarded, as by
// `Decoder.finish`, but one that still waits for its partner is kept.
pub fn Previewer.finish(edit self) fails DecodeError {
  var has_discarded_rows = replace(edit @decoder.has_discarded_rows, false)
  while @next_row() is not none { has_discarded_rows = true }
  @decoder.has_discarded_rows = has_discarded_rows
  @decoder.finish()
}

fn Previewer.halve_with(edit self, lower: [Point]) -> List<u32>? {
  upper = try @upper.take()
  settings = @settings() else panic("a row can't come before its header")
  halve(upper, lower, settings.jump)
}

fn Decoder.next_points(edit self) -> List<Point>? fails DecodeError {
  row = try @next_row()
  rows = @rows else panic("a row can't come before its header")
  bounds = rows.bounds(row.distances)
  List.filled_by(bounds.size, x => {
    Point { distance: row.distances[x], bounds: bounds[x], cell: row.cells[x] }
  })
}
