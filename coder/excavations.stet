// Finds the excavated cells of each row in turn.
//
// An area is looked at just once, in its first row. Its columns then remember the row where it
// ends. So a row takes no longer for the areas that began earlier, or are still to come.

import ./rules { is_excavated }
import ./settings { Area, Settings }

// A wide area is remembered by whole blocks of columns. This is the square root of the most columns
// that there can be, so no area changes more than about 3,000 numbers.
const block_size = 1024

// `areas` are in order of their first rows, and `areas[..begun]` have been remembered. A column is
// excavated until its own end or its block's, whichever is later.
pub type Excavations {
  areas: List<Area>,
  begun: Size,
  column_ends: List<Int>,
  block_ends: List<Int>,
}
  claim @begun <= @areas.size and @block_ends.size == @column_ends.size / block_size + 1
  claim every area in @areas { area.end_column() <= @column_ends.size }
  claim every j in 0..@areas.size {
    every i in 0..j { @areas[i].first_row <= @areas[j].first_row }
  }
  claim every x in 0..@column_ends.size { @end_row_at(x) == last_end(@areas[..@begun], x) }

// The row after the last one that these areas have in column x.
spec fn last_end(areas: [Area], x: Int) -> Int {
  claim every area in areas {
    if area.first_column <= x < area.end_column() { area.end_row() <= result }
  }

  claim result == 0 or any area in areas {
    area.first_column <= x < area.end_column() and area.end_row() == result
  }

  area = areas.last() else return 0
  before = last_end(areas[..areas.size - 1], x)
  if area.first_column <= x < area.end_column() { max(before, area.end_row()) } else { before }
}

pub spec fn Excavations.is_for(self, settings: Settings) -> Bool {
  @column_ends.size == settings.columns and is_permutation(@areas, settings.excavations)
}

// Whether the areas that have begun are just those that begin above this row.
pub spec fn Excavations.is_before(self, row: Int) -> Bool {
  every i in 0..@areas.size { (i < @begun) == (@areas[i].first_row < row) }
}

// Whether no area that begins below this row has begun.
pub spec fn Excavations.can_begin(self, row: Int) -> Bool {
  every i in 0..@begun { @areas[i].first_row <= row }
}

// The row after the last that column x is excavated in, by the areas that have begun.
inline fn Excavations.end_row_at(self, x: Size) -> Int {
  require x < @column_ends.size

  max(@column_ends[x], @block_ends[x / block_size])
}

pub fn Excavations.new(settings: Settings) -> Excavations {
  proved require settings.find_stray_excavation() is none
  claim result.is_for(settings) and result.is_before(0)

  var areas = settings.excavations
  areas.sort_by_int(area => area.first_row)
  Excavations {
    areas,
    begun: 0,
    column_ends: List.filled(settings.columns, 0),
    block_ends: List.filled(settings.columns / block_size + 1, 0),
  }
}

// Remembers the areas that begin in this row, or in any that were skipped.
pub fn Excavations.begin_row(edit self, row: Size) {
  proved require @can_begin(row)
  claim @is_before(row + 1) and @areas == old @areas and @column_ends.size == old @column_ends.size
  claim never panics
  claim terminates

  while @begun < @areas.size and @areas[@begun].first_row <= row {
    decreases @areas.size - @begun

    @begin_area()
  }
}

fn Excavations.begin_area(edit self) {
  require @begun < @areas.size
  claim @begun == old @begun + 1 and @areas == old @areas

  area = @areas[@begun]
  start = Int(area.first_column)
  end = area.end_column()
  blocks_start = min(start.round_up(block_size), end)
  blocks_end = max(end / block_size * block_size, blocks_start)
  raise(edit @column_ends[start..blocks_start], area.end_row())
  raise(edit @block_ends[blocks_start / block_size..blocks_end / block_size], area.end_row())
  raise(edit @column_ends[blocks_end..end], area.end_row())
  @begun += 1
}

simd fn raise(edit ends: [Int], least: Int) {
  claim every x in 0..ends.size { ends[x] == max((old ends)[x], least) }

  for x in 0..ends.size { ends[x] = max(ends[x], least) }
}

// Sets each column's flag to whether that cell of the row that has begun is in an excavation.
pub fn Excavations.flag_excavated(self, row: Size, edit excavated: [Bool]) {
  require excavated.size == @column_ends.size
  proved require @is_before(row + 1)
  claim every settings: Settings {
    if @is_for(settings) {
      every x in 0..excavated.size { excavated[x] == is_excavated(settings.excavations, row, x) }
    }
  }

  for x in 0..excavated.size { excavated[x] = row < @end_row_at(x) }
}
