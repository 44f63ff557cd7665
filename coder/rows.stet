// Turns each row into bytes and back. Only the row and the one above it are ever held.

import ./cell_codes { CellModels, read_cells, write_cells }
import ./entropy { Malformed, Reader, Writer }
import ./jumps { Cell, mark_jumps }
import ./level_codes { LevelModels, read_levels, write_levels }
import ./prediction { Outline, Reach, Sample, find_reaches }
import ./rounding { Rounder, mark_excavations }
import ./settings { Columns, Settings, no_return }

// A restored row. `cells` says where the jumps are, so that a mesh needn't bridge them.
pub data Row { distances: List<u32>, cells: List<Cell> }

// No row takes more bytes than this. A cell takes at most 2 symbols for its gap or jump, 2 for its
// miss and 10 for a number.
pub fn max_row_size(columns: Columns) -> Int { entropy.max_size(14 * columns) }

// What the encoder and the decoder both know. They must keep it exactly alike.
type Context {
  settings: Settings,
  rounder: Rounder,
  rows_begun: Size,
  outline: Outline,
  outline_above: Outline,
  samples: List<Sample>,
  samples_above: List<Sample>,
  reaches: List<Reach>,
  cell_models: CellModels,
  level_models: LevelModels,
}
  claim @settings.find_stray_excavation() is none
  claim @outline.cells.size == @settings.columns and @outline_above.cells.size == @settings.columns
  claim @samples.size == @settings.columns and @samples_above.size == @settings.columns
  claim @reaches.size == @settings.columns

fn Context.new(take settings: Settings) -> Context {
  proved require settings.find_stray_excavation() is none

  columns = settings.columns
  Context {
    rounder: Rounder(settings),
    settings,
    rows_begun: 0,
    outline: Outline(columns),
    outline_above: Outline(columns),
    samples: List.filled(columns, Sample {}),
    samples_above: List.filled(columns, Sample {}),
    reaches: List.filled(columns, Reach.nothing),
    cell_models: CellModels(),
    level_models: LevelModels(),
  }
}

fn Context.begin_row(edit self) {
  claim @settings.columns == old @settings.columns

  swap(edit @outline, edit @outline_above)
  swap(edit @samples, edit @samples_above)
  mark_excavations(@settings, @rows_begun, edit @outline.excavated)
  @rows_begun += 1
}

pub type RowEncoder {
  context: Context,
  distances_above: List<u32>,
  levels: List<u32>,
  writer: Writer,
}
  claim @distances_above.size == @context.settings.columns
    and @levels.size == @context.settings.columns

pub fn RowEncoder.new(take settings: Settings) -> RowEncoder {
  proved require settings.find_stray_excavation() is none

  columns = settings.columns
  RowEncoder {
    context: Context(settings),
    distances_above: List.filled(columns, no_return),
    levels: List.filled(columns, u32(0)),
    writer: Writer(),
  }
}

pub fn RowEncoder.columns(self) -> Columns { @context.settings.columns }

pub fn RowEncoder.encode(edit self, distances: [u32]) -> List<u8> {
  require distances.size == @columns()

  edit context = @context
  context.begin_row()

  mark_jumps(@distances_above, distances, context.settings.jump, edit context.outline.cells)
  @distances_above.copy_from(distances)
  write_cells(
    edit @writer,
    edit context.cell_models,
    context.outline_above.cells,
    context.outline.cells,
  )

  context.rounder.round(distances, context.outline.excavated, edit @levels)
  find_reaches(context.outline_above, context.outline, edit context.reaches)
  write_levels(
    edit @writer,
    edit context.level_models,
    context.samples_above,
    context.outline.cells,
    context.reaches,
    @levels,
    edit context.samples,
  )

  @writer.flush()
}

pub type RowDecoder { context: Context }

pub fn RowDecoder.new(take settings: Settings) -> RowDecoder {
  proved require settings.find_stray_excavation() is none

  RowDecoder { context: Context(settings) }
}

pub fn RowDecoder.settings(self) -> read Settings { @context.settings }

// After a failure, no later row can be trusted.
pub fn RowDecoder.decode(edit self, bytes: [u8]) -> Row fails Malformed {
  var reader = Reader.of(bytes) else fail Malformed {}
  edit context = @context
  context.begin_row()

  read_cells(
    edit reader,
    edit context.cell_models,
    context.outline_above.cells,
    edit context.outline.cells,
  )

  find_reaches(context.outline_above, context.outline, edit context.reaches)
  read_levels(
    edit reader,
    edit context.level_models,
    context.samples_above,
    context.outline.cells,
    context.reaches,
    edit context.samples,
  )
  if not reader.is_at_end() { fail Malformed {} }

  levels = context.samples.map(sample => sample.level)
  distances = context.rounder.restore(levels, context.outline.excavated) else fail Malformed {}
  Row { distances, cells: context.outline.cells }
}
