test "settings come back, unless an excavation is off the grid" (chosen: Settings) {
  if chosen.excavations.all(area => Int(area.first_column) + area.columns <= chosen.columns) {
    expect read_header(header_of(chosen), version_of(chosen)) == chosen
  } else {
    expect read_header(header_of(chosen), version_of(chosen)) fails :invalid
  }
}

test "a header, worked by hand" {
  expect read_header([0xac, 2, 1, 2, 3, 4, 5, 6, 7, 8, 9, 10], 1) == Settings {
    columns: 300,
    tolerance: Allowance { fixed: 1, ppm: 2 },
    excavation_tolerance: Allowance { fixed: 3, ppm: 4 },
    jump: Allowance { fixed: 5, ppm: 6 },
    excavations: [Area { first_row: 7, first_column: 8, rows: 9, columns: 10 }],
  }
}

test "version 2 begins with the strips, which have at least one row" {
  expect read_header([64, 0xac, 2, 1, 0, 0, 0, 0, 0, 0], 2).strips
    == Strips { rows: 64, sweep_number: 300 }
  expect read_header([0, 0xac, 2, 1, 0, 0, 0, 0, 0, 0], 2) fails :invalid
}

test "a number that's out of range or left out is refused" {
  expect read_header([0, 0, 0, 0, 0, 0, 0], 1) fails :invalid
  expect read_header([0x81, 0x80, 0x40, 0, 0, 0, 0, 0, 0], 1) fails :invalid
  expect read_header([1, 0, 0xff, 0xff, 0x7f, 0, 0, 0, 0], 1) fails :invalid
  expect read_header([1, 0x80, 0x80, 0x80, 0x80, 0x10, 0, 0, 0, 0, 0], 1) fails :invalid
  expect read_header([1, 0, 0, 0, 0, 0], 1) fails :unfinished
  expect read_header([1, 0, 0, 0, 0, 0, 0, 0], 1) fails :unfinished
  expect read_header(List.filled(10, u8(0xff)), 1) fails :invalid
}

test "every first part of a header can start one" (chosen: Settings) {
  excavations = chosen.excavations.filter(area => area.end_column() <= chosen.columns)
  bytes = header_of(Settings { ..chosen, excavations })
  for size in 0..=bytes.size { expect can_start_header(bytes[..size], version_of(chosen)) }
}

test "an excavation that's off the grid is refused before the header ends" {
  expect can_start_header([4, 0, 0, 0, 0, 0, 0, 0, 2, 1, 2, 0x80], 1)
  expect not can_start_header([4, 0, 0, 0, 0, 0, 0, 0, 2, 1, 3, 0x80], 1)
}
