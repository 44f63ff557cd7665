// Reads what's left of a damaged sweep, and says which rows are gone.

part of cavescan

// A run of rows that can't be read.
pub data Loss { first_row: Size, rows: Size }

// A row comes with its number in the sweep.
pub type Salvaged = row(Size, Row) | loss(Loss)

// Why supplied settings were refused. `stray_excavation` holds the area's index.
pub type SalvageError = no_strips | stray_excavation(Size)

pub SalvageError is Shown {
  fn text(self) -> Text {
    match self {
      :no_strips => "a sweep without strips can't be found by its settings"
      :stray_excavation(index) => EncodeError.stray_excavation(index).text()
    }
  }
}

// Push the bytes in chunks of any size, and after each, call `next` until it returns none.
//
// The rows before `reported` have been given, or called lost. `ready` waits for the loss above it.
pub unique type Salvager { source: Source, reported: Size = 0, ready: (Size, Row)? = none }

// The settings are read just as a `Decoder` reads them.
type Source = header(Decoder) | rows(Recovery)

// Without `settings`, the bytes have to begin with the file's header. With those that the sweep was
// written with, they may begin anywhere, and hold other sweeps too.
pub fn Salvager.new(take settings: Settings? = none) -> Salvager fails SalvageError {
  claim fails
    == (settings is some(supplied)
      and (supplied.strips is none
        or supplied.excavations.any(area => area.first_column + area.columns > supplied.columns)))

  supplied = settings else return Salvager { source: :header(Decoder()) }
  if supplied.strips is none { fail :no_strips }
  if supplied.find_stray_excavation() is some(index) { fail :stray_excavation(index) }
  Salvager {
    source: :rows(Recovery { finder: RowFinder(supplied), decoder: RowDecoder(supplied) }),
  }
}

pub fn Salvager.push(edit self, bytes: [u8]) {
  match edit @source {
    :header(decoder) => decoder.push(bytes)
    :rows(recovery) => recovery.finder.push(bytes)
  }
}

// Returns none until `next` has read the header, unless they were supplied.
pub fn Salvager.settings(self) -> read Settings? {
  if @source is :rows(recovery) { recovery.decoder.settings() } else { none }
}

// Returns the next row or run of lost rows. Returns none if it needs more bytes, or the sweep has
// ended. It only fails if the settings can't be read, and then every later call fails too.
pub fn Salvager.next(edit self) -> Salvaged? fails DecodeError {
  @read_settings()
  :rows(recovery) = edit @source else return none
  if @ready is none { @ready = recovery.next_row() }

  // A loss is held back until what follows it is known, so that it's given as one run.
  lost_until = if @ready is some((number, _)) { number } else { try recovery.finder.row_count }
  if @reported < lost_until {
    first_row = replace(edit @reported, lost_until)
    return :loss(Loss { first_row, rows: lost_until - first_row })
  }

  (number, row) = try @ready.take()
  @reported = number + 1
  :row(number, row)
}

// Returns how many rows the sweep has, or none if its end can't be read. Fails if the settings
// can't. Take the rows and losses first, since it discards any that are left.
pub fn Salvager.finish(take self) -> Size? fails DecodeError {
  while @next() is not none {}
  match edit @source {
    :rows(recovery) => recovery.finder.row_count
    :header(decoder) => {
      decoder.finish()
      panic("a sweep can't end before its header")
    }
  }
}

fn Salvager.read_settings(edit self) fails DecodeError {
  :header(decoder) = edit @source else return
  if decoder.stage is :failed(error) { fail error }
  decoder.read_settings() catch error {
    decoder.stage = :failed(error)
    fail error
  }

  rows = decoder.rows.take() else return
  finder = RowFinder.after_header(rows.settings(), decoder.frames)
  @source = :rows(Recovery { finder, decoder: rows })
}

// Decodes the rows that are found. `is_in_step` is false after a bad row, until the next strip.
type Recovery { finder: RowFinder, decoder: RowDecoder, is_in_step: Bool = false }

fn Recovery.next_row(edit self) -> (Size, Row)? {
  while @finder.next(@decoder.settings()) is some(found) {
    if @decoder.settings().starts_strip(found.number) {
      @decoder.skip_to(found.number)
    } else if not @is_in_step {
      continue
    }

    row = @decoder.decode(found.payload) catch _ { none }
    @is_in_step = row is not none
    if row is some(restored) { return (found.number, restored) }
  }

  none
}
