// What ties a decoder to the encoder that wrote its rows. None of this is built or stored.

part of rows

// One call of `RowEncoder.encode`: what it was given, what it returned, and the context it left.
pub spec type CodedRow {
  pub readonly scanned: List<u32>,
  pub readonly bytes: List<u8>,
  levels: List<u32>,
  context: Context,
}

// All that a row's coding takes from the rows above it.
spec data Memory {
  outline: Outline,
  samples: List<Sample>,
  cell_models: CellModels,
  level_models: LevelModels,
}

// What the next row takes, which is nothing if it starts a strip.
spec fn Context.memory(self) -> Memory {
  claim result.outline.cells.size == @settings.columns and result.samples.size == @settings.columns

  if not @settings.starts_strip(@rows_begun) {
    return Memory {
      outline: @outline,
      samples: @samples,
      cell_models: @cell_models,
      level_models: @level_models,
    }
  }

  Memory {
    outline: Outline(@settings.columns),
    samples: range_list(0, @settings.columns).map(_ => Sample {}),
    cell_models: CellModels(),
    level_models: LevelModels(),
  }
}

// Whether two contexts will code the next row in the same way.
spec fn Context.is_like(self, other: Context) -> Bool {
  @settings == other.settings
    and @rounder == other.rounder
    and @rows_begun == other.rows_begun
    and @memory() == other.memory()
}

// Whether the row's cells and levels are the true distances' jumps and roundings.
spec fn CodedRow.is_true(self, y: Int, above: [u32]) -> Bool {
  Context { settings, rounder, outline, .. } = @context
  @scanned.size == settings.columns
    and @levels.size == settings.columns
    and are_cells_true(above, @scanned, settings.jump, outline.cells)
    and every x in 0..settings.columns {
      rounder.is_rounded(@scanned[x], is_excavated(settings.excavations, y, x), @levels[x])
    }
}

// What the row's levels are predicted from, and coded as.
spec fn CodedRow.input(self, before: Context) -> LevelRow {
  require before.settings == @context.settings, @levels.size == @context.settings.columns

  LevelRow {
    above: before.memory().samples,
    cells: @context.outline.cells,
    reaches: @context.reaches,
    levels: @levels,
  }
}

// Whether the bytes hold just the row's cells and levels, and its context comes next after
// `before`.
spec fn CodedRow.follows(self, before: Context) -> Bool {
  after = @context
  columns = after.settings.columns
  if after.settings != before.settings or not levels_fit(after.outline.cells, @levels) {
    return false
  }

  input = @input(before)
  cells =
    coded_cells(before.memory().cell_models, before.memory().outline.cells, after.outline.cells)
  levels = input.coded(before.memory().level_models, 0)
  past(past(stream_of(@bytes), cells.spans), levels.spans) == empty_stream()
    and after.cell_models == cells.models
    and after.level_models == levels.models
    and after.rounder == before.rounder
    and after.rows_begun == before.rows_begun + 1
    and after.outline_above == before.memory().outline
    and after.samples_above == before.memory().samples
    and every x in 0..columns {
      after.outline.excavated[x] == is_excavated(after.settings.excavations, before.rows_begun, x)
        and after.reaches[x] == reach_at(before.memory().outline, after.outline, x)
        and after.samples[x] == input.sample(x)
    }
}

// All that an encoder has done so far.
pub spec type History {
  pub readonly settings: Settings,
  start: Context,
  pub readonly rows: List<CodedRow>,
}

// The true distances above row y. Above the first row, nothing has returned.
pub spec fn History.above(self, y: Int) -> List<u32> {
  require 0 <= y <= @rows.size

  if y == 0 { range_list(0, @settings.columns).map(_ => no_return) } else { @rows[y - 1].scanned }
}

spec fn History.context_before(self, y: Int) -> Context {
  require 0 <= y <= @rows.size

  if y == 0 { @start } else { @rows[y - 1].context }
}

pub spec fn History.is_valid(self) -> Bool {
  @settings.find_stray_excavation() is none
    and @start == Context(@settings)
    and @start.settings == @settings
    and every y in 0..@rows.size {
      row = @rows[y]
      row.context.settings == @settings
        and row.context.rounder == @start.rounder
        and row.context.rows_begun == y + 1
        and 0 < row.bytes.size <= max_row_size(@settings.columns)
        and row.bytes.size % 2 == 0
        and row.is_true(y, @above(y))
        and row.follows(@context_before(y))
    }
}

// Whether a restored row keeps rules 1 to 4 and 10, for the distances that the encoder was given as
// row y.
pub spec fn History.is_restored(self, y: Int, distances: [u32], cells: [Cell]) -> Bool {
  0 <= y < @rows.size
    and is_row_kept(@settings, y, @rows[y].scanned, distances)
    and are_cells_true(@above(y), @rows[y].scanned, @settings.jump, cells)
    and every x in 0..distances.size {
      distances[x] == rounded(@settings, y, x, @rows[y].scanned[x])
    }
}

// Whether a decoder knows just what the encoder did before row y.
pub spec fn RowDecoder.is_before(self, history: History, y: Int) -> Bool {
  history.is_valid() and 0 <= y <= history.rows.size and @context.is_like(history.context_before(y))
}

// Rule 5, for any cell of any row that an encoder has written. Change its neighbors in any way,
// apart from those that it reaches without crossing a jump or a missing return in the true
// distances. It still gets the prediction that its level was written with.
pub proof fn predictions_stay_on_their_surface(
  history: History,
  y: Int,
  x: Int,
  changed: Neighbors,
) {
  require history.is_valid(), 0 <= y < history.rows.size, 0 <= x < history.settings.columns

  spec input = history.rows[y].input(history.context_before(y))
  spec real = input.neighbors(x)
  spec jump = history.settings.jump
  spec here = history.rows[y].scanned[x]
  spec left = history.rows[y].scanned.get(x - 1) else 0
  spec above_left = history.above(y).get(x - 1) else 0
  spec above = history.above(y)[x]
  spec above_right = history.above(y).get(x + 1) else 0

  require changed.left == real.left or not are_joined(here, left, jump)
  require changed.above == real.above or not are_joined(here, above, jump)
  require changed.above_left == real.above_left
    or not (are_joined(here, left, jump)
      and are_joined(left, above_left, jump)
      and are_joined(here, above, jump)
      and are_joined(above, above_left, jump))
  require changed.above_right == real.above_right
    or not (are_joined(here, above, jump) and are_joined(above, above_right, jump))

  claim predict(input.reaches[x], changed) == input.prediction(x)

  prove if y > 0 { history.rows[y - 1].is_true(y - 1, history.above(y - 1)) }
  no_prediction_crosses_a_jump(
    history.context_before(y).memory().outline,
    history.rows[y].context.outline,
    x,
    changed,
    real,
  )
}
