// What ties a decoder to the encoder that wrote its rows. None of this is built or stored.

part of rows

// One call of `RowEncoder.encode`: what it was given, what it returned, and the context it left.
pub spec type CodedRow {
  pub readonly scanned: List<u32>,
  pub readonly bytes: List<u8>,
  levels: List<u32>,
  context: Context,
}

// Whether the row's cells and levels are the true distances' jumps and roundings.
spec fn CodedRow.is_true(self, y: Int, above: [u32]) -> Bool {
  Context { settings, rounder, outline, .. } = @context
  @scanned.size == settings.columns
    and @levels.size == settings.columns
    and is_row_marked(above, @scanned, settings.jump, outline.cells)
    and every x in 0..settings.columns {
      rounder.is_rounded(@scanned[x], is_excavated(settings.excavations, y, x), @levels[x])
    }
}

// Whether the bytes hold just the row's cells and levels, and its context is the one after
// `before`.
// Rule 5 rests on this: the levels are coded with the reaches that the marked cells allow.
spec fn CodedRow.follows(self, before: Context) -> Bool {
  after = @context
  columns = after.settings.columns
  if after.settings != before.settings or not levels_fit(after.outline.cells, @levels) {
    return false
  }

  input = LevelRow {
    above: before.samples,
    cells: after.outline.cells,
    reaches: after.reaches,
    levels: @levels,
  }

  cells = coded_cells(before.cell_models, before.outline.cells, after.outline.cells)
  levels = input.coded(before.level_models, 0)
  past(past(stream_of(@bytes), cells.spans), levels.spans) == empty_stream()
    and after.cell_models == cells.models
    and after.level_models == levels.models
    and after.rounder == before.rounder
    and after.rows_begun == before.rows_begun + 1
    and after.outline_above == before.outline
    and after.samples_above == before.samples
    and every x in 0..columns {
      after.outline.excavated[x] == is_excavated(after.settings.excavations, before.rows_begun, x)
        and after.reaches[x] == reach_at(before.outline, after.outline, x)
        and after.samples[x] == input.sample(x)
    }
}

// All that an encoder has done so far.
pub spec type History {
  pub readonly settings: Settings,
  start: Context,
  pub readonly rows: List<CodedRow>,
}

// The true distances above row y. Above the first row, nothing has returned.
pub spec fn History.above(self, y: Int) -> List<u32> {
  require 0 <= y <= @rows.size

  if y == 0 { range_list(0, @settings.columns).map(_ => no_return) } else { @rows[y - 1].scanned }
}

spec fn History.context_before(self, y: Int) -> Context {
  require 0 <= y <= @rows.size

  if y == 0 { @start } else { @rows[y - 1].context }
}

pub spec fn History.is_valid(self) -> Bool {
  @settings.find_stray_excavation() is none
    and @start == Context(@settings)
    and @start.settings == @settings
    and every y in 0..@rows.size {
      row = @rows[y]
      row.context.settings == @settings
        and row.context.rows_begun == y + 1
        and 0 < row.bytes.size <= max_row_size(@settings.columns)
        and row.is_true(y, @above(y))
        and row.follows(@context_before(y))
    }
}

// Whether a restored row keeps rules 1 to 4, for the distances that the encoder was given as row y.
pub spec fn History.is_restored(self, y: Int, distances: [u32], cells: [Cell]) -> Bool {
  0 <= y < @rows.size
    and is_row_kept(@settings, y, @rows[y].scanned, distances)
    and is_row_marked(@above(y), @rows[y].scanned, @settings.jump, cells)
}

// Whether a decoder knows just what the encoder did before row y.
pub spec fn RowDecoder.is_before(self, history: History, y: Int) -> Bool {
  history.is_valid() and 0 <= y <= history.rows.size and @context == history.context_before(y)
}

pub spec fn RowDecoder.rows_read(self) -> Int { @context.rows_begun }
