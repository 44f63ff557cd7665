// Codes a laser scanner's sweep as distances by angle, with more error allowed far away.
//
// A sweep is a grid of whole-number distances, in any unit, with `no_return` where no light came
// back. `Encoder` and `Decoder` work a row at a time. `encode` and `decode` take a whole sweep.
// `Salvager`, in salvage.stet, reads what's left of a damaged one, and `Previewer`, in
// preview.stet, reads one at half its size.

pub module

// The decoder reads outside bytes, so every index, shift and sum has to be proved safe.
must only panic explicitly

part preview, salvage, proofs/previews, proofs/salvages, proofs/sweeps

import system
import ./coder/blocks { Point, TrueRows, distances_of, halve, stand_for }
import ./coder/file_reader { FileReader }
import ./coder/finder { FoundRow, RowFinder }
import ./coder/frames { FrameWriter, Remainder, checksum_after, file_bytes, magic }
import ./coder/header { header_bytes, header_of, version_of }
import ./coder/jumps
import ./coder/marks { last_payload_bytes, last_payload_of, mark_bytes, mark_of, tag_for, tag_of }
import ./coder/rounding { rounded }
import ./coder/rows { History, RowDecoder, RowEncoder, max_row_size }
import ./coder/rules { block_of, is_shown, one_more_row, row_of }
import ./coder/settings

pub type Allowance = settings.Allowance
pub type Area = settings.Area
pub type Cell = jumps.Cell
pub type Columns = settings.Columns
pub type DecodeError = frames.DecodeError
pub type PartsPerMillion = settings.PartsPerMillion
pub type Row = rows.Row
pub type Settings = settings.Settings
pub type StripHeight = settings.StripHeight
pub type Strips = settings.Strips

pub const no_return: u32 = settings.no_return
pub const max_columns = settings.max_columns

// `stray_excavation` holds the area's index, and `wrong_row_size` how many distances the row had.
pub type EncodeError = stray_excavation(Size) | wrong_row_size(Size)

pub EncodeError is Shown {
  fn text(self) -> Text {
    match self {
      :stray_excavation(index) => "excavation {index} reaches past the last column"
      :wrong_row_size(size) => "a row has {size} distances, which isn't one for each column"
    }
  }
}

// Write out what each call returns, in order, and that's the file.
pub unique type Encoder { rows: RowEncoder, frames: FrameWriter, tag: u64? }
  claim has_written(@frames, @rows.history) and @tag == tag_for(@rows.history.settings)

// An excavation that's off the grid is refused, since its owner may expect it to wrap around.
pub fn Encoder.new(take settings: Settings) -> Encoder fails EncodeError {
  claim fails
    == settings.excavations.any(area => area.first_column + area.columns > settings.columns)
  claim if succeeds {
    result.rows.history.settings == settings
      and result.rows.history.rows.is_empty()
      and result.frames.taken.is_empty()
  }

  if settings.find_stray_excavation() is some(index) { fail :stray_excavation(index) }
  var frames = FrameWriter(version_of(settings))
  frames.put(header_of(settings))
  Encoder { tag: tag_of(settings), rows: RowEncoder(settings), frames }
}

// Returns the file's next bytes, which hold all of this row. A row that's refused changes nothing.
pub fn Encoder.add_row(edit self, distances: [u32]) -> List<u8> fails EncodeError {
  spec before = old @rows.history
  claim fails == (distances.size != before.settings.columns)
  claim if fails { identical(self, old self) }
  claim if succeeds {
    @rows.history.settings == before.settings
      and @frames.taken == old @frames.taken + result
      and @rows.history.rows.last() is some(row)
      and row.scanned == distances
      and @rows.history.rows == before.rows + [row]
  }

  claim terminates

  if distances.size != @rows.settings().columns { fail :wrong_row_size(distances.size) }
  number = @rows.next_number()
  if @tag is some(tag) and @rows.settings().starts_strip(number) {
    @frames.put(mark_of(tag, :strip, number, @frames.checksum))
  }

  bytes = @rows.encode(distances)
  @frames.put(bytes)
  prove every later: Later {
    payloads_of(before.settings, row_bytes(@rows.history) + later.rows)
      == @frames.payloads
        + payloads_from(before.settings, later.rows, number + 1, @frames.checksum, false)
  } by {
    spec rest = [bytes] + later.rows
    prove row_bytes(@rows.history) + later.rows == row_bytes(before) + rest
    written_before(old @frames, before, Later { rows: rest })
  }

  @frames.take_ready()
}

// Returns the file's last bytes. Without them, it's read as cut short.
pub fn Encoder.finish(take self) -> List<u8> {
  claim @frames.taken + result == file_of(@rows.history)

  proof written_before(@frames, @rows.history, Later { rows: [] })
  @frames.put(last_payload_of(@tag, @rows.next_number(), @frames.checksum))
  @frames.take_ready()
}

// Push the file in chunks of any size, and after each, take rows until there are none.
pub type Decoder {
  file: FileReader,
  rows: RowDecoder? = none,
  tag: u64? = none,
  stage: Stage = :reading,
  has_discarded_rows: Bool = false,
}
  claim every pub method {
    if (old self).refuses_rows() { @refuses_rows() }
  }
  // A failure is final, and no byte that comes after it is kept.
  claim every pub method {
    if old @file.failure is not none { identical(@file, old @file) }
  }

// `after_mark` is between a strip's mark and its first row.
type Stage = reading | after_mark | ended

pub fn Decoder.new() -> Decoder {
  claim every history: History {
    if is_readable(history) {
      result.is_at(Progress { history, rows: 0, to_come: file_of(history) })
    }
  }

  Decoder { file: FileReader() }
}

pub fn Decoder.push(edit self, bytes: [u8]) {
  claim every progress: Progress {
    if (old self).is_at(progress) and progress.to_come.starts_with(bytes) {
      @is_at(Progress { ..progress, to_come: progress.to_come[bytes.size..] })
    }
  }

  @file.push(bytes)
}

// Returns none until `next_row` has read the header.
pub fn Decoder.settings(self) -> read Settings? {
  claim every progress: Progress {
    if @is_at(progress) and result is some(found) { found == progress.history.settings }
  }

  @rows?.settings()
}

// Returns none if it needs more bytes, or the sweep has ended. A row is only returned once its
// checksum has matched. Once the file is found to be bad, every later call fails in the same way.
pub fn Decoder.next_row(edit self) -> Row? fails DecodeError {
  claim every progress: Progress {
    if (old self).is_at(progress) {
      succeeds and not @refuses_rows() and @has_answered(progress, result)
    }
  }

  claim if (old self).refuses_rows() { fails }
  claim if fails { @refuses_rows() }
  claim if succeeds and result is not none {
    @file.frames.unread().size < (old self).file.frames.unread().size
  }

  claim @file.frames.unread().size <= (old self).file.frames.unread().size
  claim if succeeds and result is some(row) {
    @rows is some(decoder)
      and decoder.next_number() > 0
      and row.distances.size == row.cells.size == decoder.settings().columns
  }

  claim terminates

  if @has_discarded_rows { fail @file.failure else :rows_discarded }
  @read_row()
}

// Fails unless the whole of one sweep has been pushed. Rows that weren't taken are checked and
// discarded. If there were any, `next_row` fails from then on, so that the rest can't pass for the
// sweep.
pub fn Decoder.finish(edit self) fails DecodeError {
  claim every progress: Progress {
    if (old self).has_read(progress) {
      succeeds == progress.to_come.is_empty() and (fails or @settings() is not none)
    }
  }

  // The caller goes on from the row that it had reached, or else is given no more.
  claim every progress: Progress {
    if (old self).is_at(progress) { @is_at(progress) or @refuses_rows() }
  }

  claim terminates

  spec var taken = 0
  while @read_row() is not none {
    decreases @file.frames.unread().size
    invariant @has_discarded_rows == (old @has_discarded_rows or taken > 0)
    invariant every progress: Progress {
      if (old self).has_read(progress) {
        @has_read(Progress { ..progress, rows: progress.rows + taken })
      }
    }

    @note_discarded_row()
    spec taken += 1
  }

  if not @has_ended() { fail @file.refuse_unfinished() }
}

// The caller has missed a row, so `next_row` gives it no later one.
fn Decoder.note_discarded_row(edit self) { @has_discarded_rows = true }

// Whether the file's last frame has been read.
fn Decoder.has_ended(self) -> Bool { @stage is :ended }

// Like `next_row`, but each cell comes with what its true distance can have been, for a preview.
fn Decoder.next_points(edit self) -> List<Point>? fails DecodeError {
  claim every progress: Progress {
    if (old self).is_at(progress) {
      succeeds
        and if result is some(points) {
          has_points(progress.history, progress.rows, points)
            and @is_at(Progress { ..progress, rows: progress.rows + 1 })
        } else {
          not @refuses_rows() and @has_answered(progress, none)
        }
    }
  }

  row = try @next_row()
  rows = @rows else panic("a row can't come before its header")
  bounds = rows.bounds(row.distances)
  List.filled_by(bounds.size, x => {
    Point { distance: row.distances[x], bounds: bounds[x], cell: row.cells[x] }
  })
}

// Reads frames until one holds a row, whether or not the caller may be given it.
fn Decoder.read_row(edit self) -> Row? fails DecodeError {
  claim every progress: Progress {
    if (old self).has_read(progress) { succeeds and @has_answered(progress, result) }
  }

  claim fails == (@file.failure is not none) and @has_discarded_rows == old @has_discarded_rows
  claim @file.frames.unread().size <= (old self).file.frames.unread().size
  claim if succeeds and result is not none {
    @file.frames.unread().size < (old self).file.frames.unread().size
  }

  if @rows is none { @read_settings() }
  while not @has_ended() {
    decreases @file.frames.unread().size
    invariant every progress: Progress {
      if (old self).has_read(progress) {
        @has_read(progress) and (@rows is not none or not progress.to_come.is_empty())
      }
    }

    match @read_frame() {
      :row(row) => return row
      :too_few_bytes => return none
      :strip_mark | :end => continue
    }
  }

  @file.check_nothing_follows()
  none
}

// What came of trying to read a frame.
type Reading = row(Row) | strip_mark | end | too_few_bytes

fn Decoder.read_frame(edit self) -> Reading fails DecodeError {
  claim every progress: Progress {
    if (old self).has_read(progress) and old @rows is not none and not (old self).has_ended() {
      succeeds and match result {
        :row(row) => @has_answered(progress, row)
        :too_few_bytes => @has_answered(progress, none)
        :strip_mark | :end => @has_read(progress)
      }
    }
  }

  claim @file.frames.unread().size <= (old self).file.frames.unread().size
  claim if succeeds and result is not :too_few_bytes {
    @file.frames.unread().size < (old self).file.frames.unread().size
  }

  edit decoder = @rows else return :too_few_bytes
  number = decoder.next_number()
  link = @file.frames.checksum
  frame = @file.next_frame(max_row_size(decoder.settings().columns)) else return :too_few_bytes
  if @stage is :reading {
    if frame.payload == last_payload_of(@tag, number, link) {
      @stage = :ended
      return :end
    }

    if @tag is some(tag) and decoder.settings().starts_strip(number) {
      if frame.payload != mark_of(tag, :strip, number, link) {
        fail @file.refuse(:damaged(frame.offset))
      }

      @stage = :after_mark
      return :strip_mark
    }
  }

  @stage = :reading
  row = decoder.decode(frame.payload) catch _ { fail @file.refuse(:damaged(frame.offset)) }
  :row(row)
}

// Makes the decoder for the rows, if the whole header has come.
fn Decoder.read_settings(edit self) fails DecodeError {
  claim every progress: Progress {
    if (old self).has_read(progress) and old @rows is none {
      succeeds and @has_read(progress) and (@rows is not none or not progress.to_come.is_empty())
    }
  }

  claim if old @rows is none and @rows is some(decoder) { succeeds and decoder.next_number() == 0 }

  settings = @file.read_settings() else return
  @tag = tag_of(settings)
  @rows = RowDecoder(settings)
}

// A restored sweep. Its lists hold the rows one after another.
pub data Sweep { settings: Settings, distances: List<u32>, cells: List<Cell> }

// `distances` holds the rows one after another.
pub fn encode(settings: Settings, distances: [u32]) -> List<u8> fails EncodeError {
  claim succeeds
    == (settings.find_stray_excavation() is none and distances.size % settings.columns == 0)
  claim if succeeds {
    any history: History {
      is_history_of(history, settings, distances) and result == file_of(history)
    }
  }

  claim terminates

  var encoder = Encoder(settings), bytes = List<u8>()
  for row in distances.chunks(settings.columns) {
    spec history = encoder.rows.history
    spec done = history.rows.size * settings.columns

    invariant done <= distances.size and is_history_of(history, settings, distances[..done])
    invariant _rest.remaining() == distances[done..].chunks(settings.columns).remaining()
    invariant bytes == encoder.frames.taken

    bytes.extend(encoder.add_row(row))
  }

  bytes + encoder.finish()
}

// A few hundred bytes can stand for a million cells, so give `max_cells` if you don't trust them.
pub fn decode(bytes: [u8], max_cells: Size = system.default_decode_limit) -> Sweep
    fails DecodeError {
  claim every history: History {
    if history.is_valid()
        and bytes == file_of(history)
        and history.rows.size * history.settings.columns <= max_cells {
      succeeds
        and result.settings == history.settings
        and has_rows(history, history.rows.size, result.distances, result.cells)
    }
  }

  claim if succeeds { result.distances.size == result.cells.size <= max_cells }

  // A file that's cut short anywhere is refused.
  claim every history: History {
    if is_readable(history) and bytes.is_prefix_of(file_of(history)) and bytes != file_of(history) {
      fails
    }
  }

  claim terminates

  spec var rows_taken = 0
  var decoder = Decoder(), distances = List<u32>(), cells = List<Cell>()
  decoder.push(bytes)
  while decoder.next_row() is some(row) {
    decreases decoder.file.frames.unread().size

    // Without this the proof needs the longer search, which `stet add` doesn't make.
    invariant distances.size == cells.size <= max_cells
    invariant every history: History {
      if is_readable(history) and bytes.is_prefix_of(file_of(history)) {
        decoder.is_at(Progress {
          history,
          rows: rows_taken,
          to_come: file_of(history)[bytes.size..],
        }) and has_rows(history, rows_taken, distances, cells)
      }
    }

    if row.cells.size > max_cells - cells.size { fail :too_large(max_cells) }
    proof if distances.size == rows_taken * row.distances.size
        and cells.size == rows_taken * row.cells.size {
      one_more_row(distances, row.distances, rows_taken)
      one_more_row(cells, row.cells, rows_taken)
    }

    distances.extend(row.distances)
    cells.extend(row.cells)
    spec rows_taken += 1
  }

  decoder.finish()
  settings = decoder.settings() else panic("a sweep can't end before its header")
  Sweep { settings, distances, cells }
}
