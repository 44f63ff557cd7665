// Salvages a small sweep from each kind of damage. `salvaged` also runs a case a byte at a time.

import cavescan {
  Allowance, Area, DecodeError, Decoder, Loss, Salvaged, Salvager, Settings, Strips, decode, encode,
  no_return,
}
import ../coder/frames { FrameWriter }
import ../coder/header { header_of }
import ../coder/marks { mark_of }
import ../coder/rows { RowEncoder }
import ./helpers/cards { Report, lost, parts_of, rows_of, salvage, salvaged }
import ./helpers/layout { strip_tag }
import ./helpers/samples { ledge, pillar, trench, trench_in_strips }
import ./helpers/scenes { with_strips }

// The distances of another sweep on the same card. Every return is 1 farther than the ledge's.
const other_scanned: List<u32> = ledge.scanned.map(d => if d == no_return { d } else { d + 1 })

test "an undamaged sweep is salvaged whole, whatever its strips" {
  file = each(ledge, ledge.with_strips(1), ledge.with_strips(100), ledge.without_strips()).file()
  sweep = decode(file)
  expect sweep.distances == ledge.restored.flat_map(row => row.distances)
  expect sweep.cells == ledge.restored.flat_map(row => row.cells)
  expect salvaged(file) == Report { pieces: ledge.rows(0, 7), row_count: 8 }
}

test "a sweep with no rows has none to lose" {
  expect salvaged(encode(each(ledge, ledge.without_strips()).settings, []))
    == Report { pieces: [], row_count: 0 }
}

test "a spoiled row costs the rest of its strip" {
  card = ledge.parts_with_row_zeroed(1).flatten()
  expect salvaged(card)
    == Report { pieces: ledge.rows(0, 0) + lost(1, 2) + ledge.rows(3, 7), row_count: 8 }

  var decoder = Decoder()
  decoder.push(card)
  expect decoder.next_row() == ledge.restored[0]
  expect decoder.next_row() fails :damaged(_)
}

test "a file without strips is one strip" {
  expect salvaged(ledge.without_strips().parts_with_row_zeroed(1).flatten())
    == Report { pieces: ledge.rows(0, 0), row_count: none }
}

test "rows that were removed from two strips are one loss" {
  parts = ledge.parts()
  card = parts[..2].flatten() + parts[6..].flatten()
  expect salvaged(card)
    == Report { pieces: ledge.rows(0, 1) + lost(2, 4) + ledge.rows(6, 7), row_count: 8 }
  expect decode(card) fails :damaged(_)
}

test "a strip that's repeated is given once" {
  parts = ledge.parts()
  card = parts[..6].flatten() + parts[3..].flatten()
  expect salvaged(card) == Report { pieces: ledge.rows(0, 7), row_count: 8 }
  expect decode(card) fails :damaged(_)
}

test "a strip whose writing was cut off and tried again loses nothing" {
  parts = ledge.parts()
  card = concat([parts[..4].flatten(), parts[4][..5], parts[3..].flatten()])
  expect salvaged(card) == Report { pieces: ledge.rows(0, 7), row_count: 8 }
}

test "a strip that comes after a later one is skipped" {
  parts = ledge.parts()
  card = concat([parts[..3].flatten(), parts[6..8].flatten(), parts[3..6].flatten(), parts[8]])
  expect salvaged(card)
    == Report { pieces: ledge.rows(0, 2) + lost(3, 3) + ledge.rows(6, 7), row_count: 8 }
  expect decode(card) fails :damaged(_)
}

test "a loss at the end is reported only if the end can be read" {
  parts = ledge.parts_with_row_zeroed(7)
  expect salvaged(parts.flatten()) == Report { pieces: ledge.rows(0, 6) + lost(7, 1), row_count: 8 }
  expect salvaged(parts[..8].flatten()) == Report { pieces: ledge.rows(0, 6), row_count: none }
}

test "a file without strips that lacks its last bytes gives every row, and no count" {
  card = pillar.without_strips().parts()[..6].flatten()
  expect salvaged(card) == Report { pieces: pillar.rows(0, 5), row_count: none }
}

test "a strip's mark with no row after it reports no loss" {
  parts = ledge.parts()
  card = parts[0] + parts[6][..parts[6].size - 1]
  expect salvaged(card) == Report { pieces: ledge.rows(0, 0), row_count: none }
}

test "bytes after the end are ignored, even those of a longer sweep" {
  settings = each(ledge, ledge.without_strips()).settings
  card = encode(settings, ledge.scanned[..6]) + encode(settings, ledge.scanned)
  expect salvaged(card) == Report { pieces: ledge.rows(0, 2), row_count: 3 }
}

test "another sweep's strip is damage" {
  parts = ledge.parts()
  other = each(
    with_strips(ledge.settings, 3, 2),
    Settings { ..ledge.settings, excavations: [] },
    ledge.settings,
  )
  card = concat([
    parts[..3].flatten(),
    parts_of(other, other_scanned)[3..6].flatten(),
    parts[6..].flatten(),
  ])
  expect decode(card) fails :damaged(_)
  if other != ledge.settings {
    expect salvaged(card)
      == Report { pieces: ledge.rows(0, 2) + lost(3, 3) + ledge.rows(6, 7), row_count: 8 }
  }
}

test "salvage fails if the settings are damaged or cut short" {
  expect salvaged(ledge.parts_with_row_zeroed(0).flatten()) fails :not_a_sweep

  var file = ledge.file()
  expect salvaged(file[..each(0, 10)]) fails :truncated
  file[each(5, 10)] ^= 0x40
  expect salvaged(file) fails DecodeError.damaged(5)
}

test "supplied settings stand in for a lost header, if they're the sweep's own" {
  card = ledge.parts_with_row_zeroed(0).flatten()
  expect salvaged(card, ledge.settings)
    == Report { pieces: lost(0, 3) + ledge.rows(3, 7), row_count: 8 }
  expect salvaged(card, Settings { ..ledge.settings, tolerance: Allowance { fixed: 3 } })
    == Report { pieces: [], row_count: none }
}

test "damage to the header alone costs no row, if the settings are supplied" {
  var file = ledge.file()
  file[..10].fill(0)
  expect salvaged(file, ledge.settings) == Report { pieces: ledge.rows(0, 7), row_count: 8 }
}

test "each sweep on a card is found by its settings" {
  other = with_strips(ledge.settings, 3, 2)
  card = concat([
    List.filled(1000, u8(255)),
    encode(other, other_scanned),
    ledge.file(),
    List.filled(1000, u8(0)),
  ])

  other_rows = rows_of(other, other_scanned)
  expect salvaged(card, ledge.settings) == Report { pieces: ledge.rows(0, 7), row_count: 8 }
  expect salvaged(card, other)
    == Report { pieces: List.filled_by(8, y => Salvaged.row(y, other_rows[y])), row_count: 8 }
}

test "settings that no sweep with strips could have are refused" {
  expect Salvager(ledge.without_strips().settings) fails :no_strips
  stray = Area { first_row: 0, first_column: 1, rows: 1, columns: 2 }
  expect Salvager(Settings { ..ledge.settings, excavations: [stray] }) fails :stray_excavation(0)
  expect "{cavescan.SalvageError.stray_excavation(2)}"
    == "excavation 2 reaches past the last column"
}

test "a header's last byte can be a mark's first" {
  // One header in 256 has a checksum that ends as a mark begins.
  files = List.filled_by(
    2000,
    number => encode(with_strips(ledge.settings, 3, u64(number)), ledge.scanned[..2]),
  )
  file = files.first_where(f => f[6 + f[5] + 3] == 21) else panic("none does")
  mark_start = 6 + file[5] + 4
  expect salvaged(file[..mark_start - 1] + file[mark_start..])
    == Report { pieces: ledge.rows(0, 0), row_count: 1 }
}

test "each row is salvaged as soon as it's written" {
  var salvager = Salvager()
  expect salvager.settings() is none
  for y, part in ledge.parts()[..8] {
    salvager.push(part)
    expect salvager.next() == ledge.rows(y, y)[0] and salvager.next() is none
  }

  expect salvager.settings() is some(found) and found == ledge.settings
}

test "finish counts the rows, even if they weren't taken" {
  var salvager = Salvager()
  salvager.push(ledge.parts_with_row_zeroed(1).flatten())
  expect salvager.finish() == 8
}

fn in_range(card: [u8], first_row: Size, count: Size) -> Report {
  salvage(Salvager(first_row: first_row, rows: count), card, each(1, 10_000))
}

test "a range gives only its own rows and losses" {
  card = ledge.parts_with_row_zeroed(1).flatten()
  (first_row, count, pieces) = each<(Size, Size, List<Salvaged>)>(
    (4, 2, ledge.rows(4, 5)),
    (2, 2, lost(2, 1) + ledge.rows(3, 3)),
    (7, 100, ledge.rows(7, 7)),
    (1, 0, []),
    (0, 2, ledge.rows(0, 0) + lost(1, 1)),
    (8, 1, []),
    (Size.largest(), Size.largest(), []),
  )

  expect in_range(card, first_row, count) == Report { pieces, row_count: 8 }
}

test "without the end, a range has a loss only if a later row is found" {
  parts = ledge.parts_with_row_zeroed(1)
  expect in_range(parts[..4].flatten(), 1, 2) == Report { pieces: lost(1, 2), row_count: none }
  expect in_range(parts[..3].flatten(), 1, 2) == Report { pieces: [], row_count: none }
}

test "a range can be taken from a file without strips" {
  expect in_range(ledge.without_strips().file(), 4, 2)
    == Report { pieces: ledge.rows(4, 5), row_count: 8 }
}

test "salvage loses the rest of a strip to a bad row with a good checksum" {
  var writer = FrameWriter(2)
  var encoder = RowEncoder(trench_in_strips.settings)
  var salvager = Salvager()
  tag = strip_tag(trench_in_strips.settings)
  writer.put(header_of(trench_in_strips.settings))
  for y, row in trench.scanned.chunks(4).list() {
    if y != 1 { writer.put(mark_of(tag, :strip, y, writer.checksum)) }
    bytes = encoder.encode(row)
    writer.put(if y == 0 { bytes + [0, 0] } else { bytes })
  }

  salvager.push(writer.take_ready())
  expect salvager.next() == Salvaged.loss(Loss { first_row: 0, rows: 2 })
  expect salvager.next() is some(:row(2, row))
    and row.distances == decode(trench.file()).distances[8..]
}

test "a forged mark with the last row number can't make salvage overflow" {
  settings = Settings {
    ..trench.settings,
    excavations: [],
    strips: Strips { rows: 1, sweep_number: 7 },
  }

  var writer = FrameWriter(2), encoder = RowEncoder(settings), salvager = Salvager(settings)
  last = Size.largest() - 1
  writer.put(mark_of(strip_tag(settings), :strip, last, 0))
  for _ in 0..2 { writer.put(encoder.encode(trench.scanned[..4])) }

  salvager.push(writer.take_ready())
  expect salvager.next() == Salvaged.loss(Loss { first_row: 0, rows: last })
  expect salvager.next() is some(:row(number, _)) and number == last
  expect salvager.finish() is none
}
