// A sweep of one column and six rows, for cases that spell out what salvage gives.

import cavescan { Allowance, Row, Salvaged, Settings, Strips }

pub const striped = Settings {
  columns: 1,
  tolerance: Allowance {},
  jump: Allowance { fixed: 50 },
  strips: Strips { rows: 2, sweep_number: 1 },
}

pub const no_strips = Settings { ..striped, strips: none }

pub const scanned: List<u32> = [1000, 1001, 1002, 1003, 1004, 1005]

pub fn rows(first: Size, last: Size) -> List<Salvaged> {
  List.filled_by(last + 1 - first, i => {
    Salvaged.row(first + i, Row { distances: [scanned[first + i]], cells: [:continuous] })
  })
}
