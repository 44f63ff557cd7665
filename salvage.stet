// Reads what's left of a damaged sweep, and says which rows are gone.

part of cavescan

// A run of rows that can't be read.
pub data Loss { first_row: Size, rows: Size }

// A row comes with its number in the sweep.
pub type Salvaged = row(Size, Row) | loss(Loss)

// Why supplied settings were refused. `stray_excavation` holds the area's index.
pub type SalvageError = no_strips | stray_excavation(Size)

pub SalvageError is Shown {
  fn text(self) -> Text {
    match self {
      :no_strips => "a sweep without strips can't be found by its settings"
      :stray_excavation(index) => EncodeError.stray_excavation(index).text()
    }
  }
}

// Push the bytes in chunks of any size, and after each, call `next` until it returns none. It goes
// forward only, and stops at the sweep's end, so push a file's fragments in the file's order.
//
// The rows `reported..end` have yet to be given or called lost. `ready` waits for the loss above
// it.
pub unique type Salvager { source: Source, reported: Size, end: Size, ready: (Size, Row)? = none }
  claim if @ready is some((number, _)) { @reported <= number < @end }
  claim if @ready is some((number, row)) {
    @source is :rows(recovery)
      and recovery.finder.next_number == number + 1
      and every history: History {
        if recovery.has_found_only(history) {
          history.is_restored(number, row.distances, row.cells)
        }
      }
  }

type Source = header(Opening) | rows(Recovery)

// Without `settings`, the bytes have to begin at the file's start, though the first four may hold
// anything. With those that the sweep was written with, they may begin anywhere, and hold other
// sweeps too. Settings that differ in any way find nothing, even if it's only in the order of the
// excavations.
//
// Only the rows and losses among `rows` rows from `first_row` are given. Other strips aren't
// decoded.
pub fn Salvager.new(
  take settings: Settings? = none,
  first_row: Size = 0,
  rows: Size = system.no_limit,
) -> Salvager fails SalvageError {
  claim fails
    == (settings is some(supplied)
      and (supplied.strips is none
        or supplied.excavations.any(area => area.first_column + area.columns > supplied.columns)))
  claim if succeeds {
    result.reported == first_row and result.end <= first_row + rows
  }

  // No row has the largest Size as its number.
  end = min(first_row + rows, Size.largest())
  Salvager { source: source_for(settings), reported: first_row, end }
}

fn source_for(take settings: Settings?) -> Source fails SalvageError {
  supplied = settings else return :header(Opening())
  if supplied.strips is none { fail :no_strips }
  if supplied.find_stray_excavation() is some(index) { fail :stray_excavation(index) }
  :rows(Recovery { finder: RowFinder(supplied), decoder: RowDecoder(supplied) })
}

pub fn Salvager.push(edit self, bytes: [u8]) {
  claim @reported == old @reported and @end == old @end
  claim @is_past_a_loss() == (old self).is_past_a_loss()

  match edit @source {
    :header(opening) => opening.push(bytes)
    :rows(recovery) => recovery.finder.push(bytes)
  }
}

// Returns none until `next` has read the header, unless they were supplied.
pub fn Salvager.settings(self) -> read Settings? {
  if @source is :rows(recovery) { recovery.decoder.settings() } else { none }
}

// Returns the next row or run of lost rows. Returns none if it needs more bytes, or the sweep has
// ended. It only fails if the settings can't be read, and then every later call fails too.
pub fn Salvager.next(edit self) -> Salvaged? fails DecodeError {
  // Each begins just where the one before ended, and is in the range.
  claim @end == old @end
  claim if succeeds and result is some(piece) {
    old @reported < @reported <= @end and match piece {
      :row(number, _) => number == old @reported and @reported == number + 1
      :loss(loss) => loss.first_row == old @reported and @reported == loss.first_row + loss.rows
    }
  } else {
    @reported == old @reported
  }

  // No loss follows another, or is a guess.
  claim if succeeds and result is some(:loss(_)) {
    not (old self).is_past_a_loss() and @is_past_a_loss() and @knows_of_rows_before(@reported)
  }

  claim if (fails or result is none) and (old self).is_past_a_loss() { @is_past_a_loss() }

  // Rule 8, unless a checksum has been fooled.
  claim every history: History {
    if succeeds and result is some(:row(number, row)) and @has_found_only(history) {
      history.is_restored(number, row.distances, row.cells)
    }
  }

  claim terminates

  @read_settings()
  :rows(recovery) = edit @source else return none
  if @ready is none { @ready = recovery.next_row(@reported, @end) }

  // A loss is held back until what follows it is known, so that it's given as one run.
  lost_until = if @ready is some((number, _)) {
    number
  } else if recovery.finder.next_number > @end {
    @end
  } else {
    min(try recovery.finder.row_count, @end)
  }

  if @reported < lost_until {
    first_row = replace(edit @reported, lost_until)
    return :loss(Loss { first_row, rows: lost_until - first_row })
  }

  (number, row) = try @ready.take()
  @reported = number + 1
  :row(number, row)
}

// Returns how many rows the sweep has, or none if its end can't be read. Fails if the settings
// can't. Take the rows and losses first, since it discards any that are left.
pub fn Salvager.finish(take self) -> Size? fails DecodeError {
  claim terminates

  while @next() is not none { decreases @end - @reported }

  match edit @source {
    :header(opening) => fail opening.failure_for(opening.file.refuse_unfinished())
    :rows(recovery) => recovery.finder.row_count
  }
}

fn Salvager.read_settings(edit self) fails DecodeError {
  :header(opening) = edit @source else return
  settings =
    (opening.file.read_settings() catch error { fail opening.failure_for(error) }) else return

  finder = RowFinder.after_header(settings, opening.file.frames)
  @source = :rows(Recovery { finder, decoder: RowDecoder(settings) })
}

// Reads the version and the settings. `letters` are the first bytes that were pushed, and `file` is
// given the right ones in their place, since the header's checksum shows whether this is a sweep.
type Opening { letters: List<u8>, file: FileReader } where letters.size <= magic.size

fn Opening.new() -> Opening {
  var file = FileReader()
  file.push(magic)
  Opening { letters: [], file }
}

fn Opening.push(edit self, bytes: [u8]) {
  letters = bytes.first_items(magic.size - @letters.size)
  @letters.extend(letters)
  @file.push(bytes[letters.size..])
}

// With neither the right letters nor settings, nothing says that the bytes were ever a sweep.
fn Opening.failure_for(self, error: DecodeError) -> DecodeError {
  if magic.starts_with(@letters) { error } else { :not_a_sweep }
}

// Decodes the rows that are found. `is_in_step` says whether the last of them was decoded.
type Recovery { finder: RowFinder, decoder: RowDecoder, is_in_step: Bool = false }
  claim @decoder.next_number() <= @finder.next_number
  claim every history: History {
    if @is_in_step and @has_found_only(history) { @decoder.is_before(history, @finder.next_number) }
  }

// Returns the next row in `first..end` that can be read.
fn Recovery.next_row(edit self, first: Size, end: Size) -> (Size, Row)? {
  claim if result is some((number, _)) {
    first <= number < end and @finder.next_number == number + 1
  }

  claim if old @finder.row_count is not none {
    result is none and @finder.row_count == old @finder.row_count
  }

  claim every history: History {
    if result is some((number, row)) and @has_found_only(history) {
      history.is_restored(number, row.distances, row.cells)
    }
  }

  claim terminates

  first_needed = @decoder.settings().strip_start(first)
  while @finder.next(@decoder.settings()) is some(found) {
    decreases Size.largest() - @finder.next_number

    is_needed = first < end and first_needed <= found.number < end
    row = if is_needed { restore(edit @decoder, found, @is_in_step) } else { none }
    @is_in_step = row is not none
    if row is some(restored) and found.number >= first { return (found.number, restored) }
  }

  none
}

// Returns none for a bad row under a good checksum, and for the rest of its strip.
fn restore(edit decoder: RowDecoder, found: FoundRow, is_in_step: Bool) -> Row? {
  require decoder.next_number() <= found.number
  claim decoder.next_number() <= found.number + 1 and decoder.settings() == (old decoder).settings()
  claim every history: History {
    if history.is_valid()
        and history.settings == decoder.settings()
        and is_written(history, found)
        and (history.settings.starts_strip(found.number)
          or is_in_step and (old decoder).is_before(history, found.number)) {
      result is some(row)
        and history.is_restored(found.number, row.distances, row.cells)
        and decoder.is_before(history, found.number + 1)
    }
  }

  claim if not is_in_step and not decoder.settings().starts_strip(found.number) { result is none }

  if decoder.settings().starts_strip(found.number) {
    decoder.skip_to(found.number)
  } else if not is_in_step {
    return none
  }

  decoder.decode(found.payload) catch _ { none }
}
