// Small sweeps, for tests that spell out their answers.

import cavescan { Allowance, Area, Row, Salvaged, Settings, Strips, encode, no_return }
import ./cards { parts_of }
import ./scenes { Scene }

// `restored` is spelled out, so that it doesn't depend on the code that's being tested.
pub data Sample { settings: Settings, scanned: List<u32>, restored: List<Row> }

// One column of six rows, which is stored exactly, in strips of two.
pub const pillar = Sample {
  settings: Settings {
    columns: 1,
    tolerance: Allowance {},
    jump: Allowance { fixed: 50 },
    strips: Strips { rows: 2, sweep_number: 1 },
  },
  scanned: [1000, 1001, 1002, 1003, 1004, 1005],
  restored: List.filled_by(6, y => Row { distances: [u32(1000 + y)], cells: [:continuous] }),
}

// Two columns of eight rows, in strips of three. A ledge begins at the top of the second strip, and
// an excavation runs on into the third.
pub const ledge = Sample {
  settings: Settings {
    columns: 2,
    tolerance: Allowance { fixed: 2 },
    jump: Allowance { fixed: 50 },
    excavations: [Area { first_row: 4, first_column: 0, rows: 3, columns: 1 }],
    strips: Strips { rows: 3, sweep_number: 1 },
  },
  scanned: [1000, 1003, 1001, 0, 1002, 1005, 400, 1006, 401, 1007, 402, 1008, 403, 1009, 404, 1010],
  restored: [
    Row { distances: [998, 1003], cells: [:continuous, :continuous] },
    Row { distances: [1003, no_return], cells: [:continuous, :missing] },
    Row { distances: [1003, 1003], cells: [:continuous, :continuous] },
    Row { distances: [398, 1008], cells: [:jump_above, :jump_left] },
    Row { distances: [401, 1008], cells: [:continuous, :jump_left] },
    Row { distances: [402, 1008], cells: [:continuous, :jump_left] },
    Row { distances: [403, 1008], cells: [:continuous, :jump_left] },
    Row { distances: [403, 1008], cells: [:continuous, :jump_left] },
  ],
}

// Four columns of three rows, without strips. It has gaps, jumps and an excavation.
pub const trench = Sample {
  settings: Settings {
    columns: 4,
    tolerance: Allowance { fixed: 2, ppm: 1000 },
    jump: Allowance { fixed: 50, ppm: 20_000 },
    excavations: [Area { first_row: 1, first_column: 2, rows: 2, columns: 2 }],
    excavation_tolerance: Allowance { fixed: 1 },
  },
  scanned: [9000, 0, 9060, 9100, 9010, 400, 404, 9110, 0, 398, 401, 9123],
  restored: [
    Row {
      distances: [8995, no_return, 9058, 9100],
      cells: [:continuous, :missing, :continuous, :continuous],
    },
    Row {
      distances: [9016, 398, 404, 9110],
      cells: [:continuous, :jump_left, :jump_above, :jump_left],
    },
    Row {
      distances: [no_return, 398, 401, 9122],
      cells: [:missing, :continuous, :continuous, :jump_left],
    },
  ],
}

pub const trench_in_strips = trench.with_strips(2, sweep_number: 7)

pub fn Sample.with_strips(self, rows: Int, sweep_number: u64 = 1) -> Sample {
  Sample { ..self, settings: scenes.with_strips(@settings, rows, sweep_number) }
}

pub fn Sample.without_strips(self) -> Sample {
  Sample { ..self, settings: Settings { ..@settings, strips: none } }
}

pub fn Sample.scene(self) -> Scene { Scene { settings: @settings, distances: @scanned } }

pub fn Sample.file(self) -> List<u8> { encode(@settings, @scanned) }

// Returns each row's bytes, and then the last bytes.
pub fn Sample.parts(self) -> List<List<u8>> { parts_of(@settings, @scanned) }

pub fn Sample.parts_with_row_zeroed(self, row: Size) -> List<List<u8>> {
  var parts = @parts()
  parts[row].fill(0)
  parts
}

// What salvage gives for the rows from `first` through `last`.
pub fn Sample.rows(self, first: Size, last: Size) -> List<Salvaged> {
  List.filled_by(last + 1 - first, i => Salvaged.row(first + i, @restored[first + i]))
}
