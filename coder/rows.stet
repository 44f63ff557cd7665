// Turns each row into bytes and back. Only the row and the one above it are ever held.

part history

import ./cell_codes { CellModels, coded_cells, read_cells, write_cells }
import ./entropy { Malformed, Reader, Writer, empty_stream, past, stream_of }
import ./excavations { Excavations }
import ./jumps { Cell, mark_jumps }
import ./ladder { Bounds }
import ./level_codes { LevelModels, LevelRow, levels_fit, read_levels, write_levels }
import ./prediction {
  Neighbors, Outline, Reach, Sample, find_reaches, no_prediction_crosses_a_jump, predict, reach_at,
}
import ./rounding { Rounder, bounds_undo_rounding, rounded, rounding_keeps_the_rules }
import ./rules { are_joined, is_excavated, is_kept, is_row_kept, are_cells_true }
import ./settings { Columns, Settings, no_return }

// A restored row. `cells` says where the jumps are, so that a mesh needn't bridge them.
pub data Row { distances: List<u32>, cells: List<Cell> }

// No row takes more bytes than this. A cell takes at most 2 symbols for its gap or jump, 2 for its
// miss and 10 for a number.
pub fn max_row_size(columns: Columns) -> Int { entropy.max_size(14 * columns) }

// What the encoder and the decoder both know. They must keep it exactly alike.
type Context {
  settings: Settings,
  rounder: Rounder,
  excavations: Excavations,
  rows_begun: Size,
  outline: Outline,
  outline_above: Outline,
  samples: List<Sample>,
  samples_above: List<Sample>,
  reaches: List<Reach>,
  cell_models: CellModels,
  level_models: LevelModels,
}
  claim @settings.find_stray_excavation() is none and @rounder.is_for(@settings)
  claim @excavations.is_for(@settings) and @excavations.is_before(@rows_begun)
  claim @outline.cells.size == @settings.columns and @outline_above.cells.size == @settings.columns
  claim @samples.size == @settings.columns and @samples_above.size == @settings.columns
  claim @reaches.size == @settings.columns

fn Context.new(take settings: Settings) -> Context {
  proved require settings.find_stray_excavation() is none
  claim result.settings == settings and result.rows_begun == 0
  claim result.outline.cells.all(cell => cell == :missing)
  claim never panics
  claim terminates

  columns = settings.columns
  Context {
    rounder: Rounder(settings),
    excavations: Excavations(settings),
    settings,
    rows_begun: 0,
    outline: Outline(columns),
    outline_above: Outline(columns),
    samples: List.filled(columns, Sample {}),
    samples_above: List.filled(columns, Sample {}),
    reaches: List.filled(columns, Reach.nothing),
    cell_models: CellModels(),
    level_models: LevelModels(),
  }
}

fn Context.begin_row(edit self) {
  claim @settings.columns == old @settings.columns

  if @settings.starts_strip(@rows_begun) { @forget_earlier_rows() }
  swap(edit @outline, edit @outline_above)
  swap(edit @samples, edit @samples_above)
  @excavations.begin_row(@rows_begun)
  @excavations.flag_excavated(@rows_begun, edit @outline.excavated)
  @rows_begun += 1
}

// A strip is coded as if nothing had returned above it. The jumps along its top edge aren't lost,
// since the encoder marks them from the true distances, and they're among the strip's own cells.
fn Context.forget_earlier_rows(edit self) {
  @outline = Outline(@settings.columns)
  @samples.fill(Sample {})
  @cell_models = CellModels()
  @level_models = LevelModels()
}

pub type RowEncoder {
  context: Context,
  distances_above: List<u32>,
  levels: List<u32>,
  writer: Writer,
  pub readonly history: ProofOnly<History>,
}
  claim @distances_above.size == @context.settings.columns
    and @levels.size == @context.settings.columns
  claim @writer.spans.is_empty()
  claim @history.is_valid()
  claim @context == @history.context_before(@history.rows.size)
  claim @distances_above == @history.above(@history.rows.size)

pub fn RowEncoder.new(take settings: Settings) -> RowEncoder {
  proved require settings.find_stray_excavation() is none
  claim result.history.settings == settings and result.history.rows.is_empty()

  columns = settings.columns
  context = Context(settings)
  RowEncoder {
    history: proof_only(History { settings: context.settings, start: context, rows: [] }),
    context,
    distances_above: List.filled(columns, no_return),
    levels: List.filled(columns, u32(0)),
    writer: Writer(),
  }
}

pub fn RowEncoder.settings(self) -> read Settings {
  claim result == @history.settings

  @context.settings
}

pub fn RowEncoder.next_number(self) -> Size {
  claim result == @history.rows.size

  @context.rows_begun
}

pub fn RowEncoder.encode(edit self, distances: [u32]) -> List<u8> {
  require distances.size == @settings().columns
  claim @history.settings == old @history.settings
  claim @history.rows.last() is some(row)
    and @history.rows == old @history.rows + [row]
    and row.scanned == distances
    and row.bytes == result

  edit context = @context
  context.begin_row()

  mark_jumps(@distances_above, distances, context.settings.jump, edit context.outline.cells)
  @distances_above.copy_from(distances)
  write_cells(
    edit @writer,
    edit context.cell_models,
    context.outline_above.cells,
    context.outline.cells,
  )

  context.rounder.round(distances, context.outline.excavated, edit @levels)
  find_reaches(context.outline_above, context.outline, edit context.reaches)
  write_levels(
    edit @writer,
    edit context.level_models,
    context.samples_above,
    context.outline.cells,
    context.reaches,
    @levels,
    edit context.samples,
  )

  bytes = @writer.flush()
  spec row = CodedRow { scanned: distances, bytes, levels: @levels, context: @context }
  spec y = @history.rows.size
  prove every x in 0..distances.size { (@levels[x] == 0) == (distances[x] == 0) } by {
    rounding_keeps_the_rules(@context.rounder, @context.settings, y, x, distances[x], @levels[x])
  }

  prove row.is_true(y, @history.above(y))
  prove row.follows(old @context)
  prove 0 < bytes.size <= max_row_size(@context.settings.columns)
  @history = proof_only(History { ..@history, rows: @history.rows + [row] })
  bytes
}

pub type RowDecoder { context: Context }
  claim @context.rounder == Rounder(@context.settings)

pub fn RowDecoder.new(take settings: Settings) -> RowDecoder {
  proved require settings.find_stray_excavation() is none
  claim every history: History {
    if history.is_valid() and history.settings == settings { result.is_before(history, 0) }
  }

  RowDecoder { context: Context(settings) }
}

pub fn RowDecoder.settings(self) -> read Settings { @context.settings }

// The number of the row that `decode` expects.
pub fn RowDecoder.next_number(self) -> Size { @context.rows_begun }

// Goes on to a row that starts a strip, whatever became of the rows before it.
pub fn RowDecoder.skip_to(edit self, number: Size) {
  require number >= @next_number(), @settings().starts_strip(number)
  claim @next_number() == number and @settings() == (old self).settings()
  claim every history: History {
    if history.is_valid() and history.settings == @settings() and number <= history.rows.size {
      @is_before(history, number)
    }
  }

  edit context = @context
  if number > context.rows_begun { context.excavations.begin_row(number - 1) }
  context.rows_begun = number
}

// After a failure, no later row of the strip can be trusted.
pub fn RowDecoder.decode(edit self, bytes: [u8]) -> Row fails Malformed {
  spec y = (old self).next_number()
  claim every history: History {
    if (old self).is_before(history, y)
        and history.rows.get(y) is some(row)
        and row.bytes == bytes {
      succeeds
        and history.is_restored(y, result.distances, result.cells)
        and @is_before(history, y + 1)
    }
  }

  edit context = @context
  levels = context.read(bytes)
  distances = context.rounder.restore(levels, context.outline.excavated) else fail Malformed {}
  prove every history: History {
    if (old self).is_before(history, y)
        and history.rows.get(y) is some(row)
        and row.bytes == bytes {
      every x in 0..distances.size {
        is_kept(history.settings, y, x, row.scanned[x], distances[x])
          and distances[x] == rounded(history.settings, y, x, row.scanned[x])
      }
    }
  }

  Row { distances, cells: context.outline.cells }
}

// Takes the distances that `decode` has just returned, and says what each can truly have been.
pub fn RowDecoder.bounds(self, distances: [u32]) -> List<Bounds> {
  require @next_number() > 0, distances.size == @settings().columns
  claim result.size == distances.size
  claim every x in 0..result.size {
    every scanned: u32 {
      if rounded(@settings(), @next_number() - 1, x, scanned) == distances[x] {
        result[x].has(scanned)
      }
    }
  }

  var excavated = List.filled(distances.size, false)
  @context.excavations.flag_excavated(@next_number() - 1, edit excavated)
  bounds = @context.rounder.bounds(distances, excavated)
  prove every x in 0..bounds.size {
    every scanned: u32 {
      if rounded(@settings(), @next_number() - 1, x, scanned) == distances[x] {
        bounds[x].has(scanned)
      }
    }
  } by {
    bounds_undo_rounding(@context.rounder, @settings(), @next_number() - 1, x, scanned)
  }

  bounds
}

// Moves on to the next row, and returns its levels.
fn Context.read(edit self, bytes: [u8]) -> List<u32> fails Malformed {
  claim if succeeds { result.size == @settings.columns }
  claim every row: CodedRow {
    if row.bytes == bytes and row.follows(old self) {
      succeeds
        and @is_like(row.context)
        and @outline == row.context.outline
        and result == row.levels
    }
  }

  var reader = Reader.of(bytes) else fail Malformed {}
  @begin_row()

  read_cells(edit reader, edit @cell_models, @outline_above.cells, edit @outline.cells)
  prove every row: CodedRow {
    if row.bytes == bytes and row.follows(old self) {
      @outline == row.context.outline and @cell_models == row.context.cell_models
    }
  }

  find_reaches(@outline_above, @outline, edit @reaches)
  prove every row: CodedRow {
    if row.bytes == bytes and row.follows(old self) { @reaches == row.context.reaches }
  }

  read_levels(
    edit reader,
    edit @level_models,
    @samples_above,
    @outline.cells,
    @reaches,
    edit @samples,
  )
  if not reader.is_at_end() { fail Malformed {} }
  @samples.map(sample => sample.level)
}
