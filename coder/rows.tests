import ./settings { Allowance, Area, Strips }

const trench = Settings {
  columns: 4,
  tolerance: Allowance { fixed: 2 },
  jump: Allowance { fixed: 50 },
  excavations: [Area { first_row: 1, first_column: 2, rows: 1, columns: 2 }],
}

test "rows come back rounded, with their gaps and jumps" {
  var encoder = RowEncoder(trench), decoder = RowDecoder(trench)
  expect decoder.decode(encoder.encode([900, 0, 906, 910])) == Row {
    distances: [898, 0, 908, 908],
    cells: [:continuous, :missing, :continuous, :continuous],
  }

  expect decoder.decode(encoder.encode([901, 400, 404, 911])) == Row {
    distances: [903, 398, 404, 911],
    cells: [:continuous, :jump_left, :jump_above, :jump_left],
  }

  expect decoder.decode(encoder.encode([0, 0, 404, 0]))
    == Row { distances: [0, 0, 403, 0], cells: [:missing, :missing, :continuous, :missing] }
}

test "a strip's bytes depend on the rows above it only for its jumps" {
  settings = Settings { ..trench, strips: Strips { rows: 2, sweep_number: 1 } }
  strips = [u32(900), 930].map(wall => {
    var encoder = RowEncoder(settings)
    _ = encoder.encode([wall, 0, 5 * wall, 7])
    _ = encoder.encode([wall, wall, wall, wall])
    encoder.encode([910, 400, 404, 0]) + encoder.encode([911, 401, 402, 403])
  })

  expect strips[0] == strips[1]
}

test "a decoder can skip to a strip, past the start of an excavation or a bad row" {
  settings = Settings {
    ..trench,
    excavations: [Area { first_row: 1, first_column: 2, rows: 5, columns: 1 }],
    strips: Strips { rows: 2, sweep_number: 1 },
  }

  var encoder = RowEncoder(settings), decoder = RowDecoder(settings)
  coded = [u32(900), 900, 900, 400].map(d => encoder.encode([d, d, d, d]))
  last = encoder.encode([900, 401, 401, 0])
  if each(false, true) { expect decoder.decode(coded[1]) fails Malformed {} }
  decoder.skip_to(4)
  expect decoder.decode(last) == Row {
    distances: [898, 403, 401, 0],
    cells: [:jump_above, :jump_left, :continuous, :missing],
  }
}

test "no row is larger than the limit" (rows: List<[u32; 4]>) {
  var encoder = RowEncoder(trench)
  for row in rows { expect encoder.encode(row).size <= max_row_size(4) }
}

test "a row with bytes to spare, or too few, is refused" {
  var encoder = RowEncoder(trench), decoder = RowDecoder(trench)
  bytes = encoder.encode([900, 5, 70_000, 910])
  expect decoder.decode(each(concat([[0, 0], bytes]), copy bytes[2..], [])) fails Malformed {}
}

test "a decoder knows what each distance can have been, in an excavation and outside it" {
  var encoder = RowEncoder(trench), decoder = RowDecoder(trench)
  bounds = List.filled_by(3, _ => {
    row = decoder.decode(encoder.encode([900, 0, 906, 911]))
    decoder.bounds(row.distances).map(found => (found.least, found.most))
  })

  expect bounds[0] == [(896, 900), (0, 0), (906, 910), (911, 915)]
  expect bounds[1] == [(896, 900), (0, 0), (906, 906), (911, 911)]
  expect bounds[2] == bounds[0]
}
