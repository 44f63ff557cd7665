// Rule 9, for bytes that are out of order. Salvage goes forward only, and stops at the sweep's end.

import cavescan { Salvager, encode }
import ./helpers/cards { Report, lost, parts_of, report_of, salvage, salvaged }
import ./helpers/pillar { rows, scanned, striped }
import ./helpers/scenes { Scene }

test "an early copy of the end costs every later row" {
  parts = parts_of(striped, scanned)
  card = concat([parts[..2].flatten(), parts[6], parts[2..].flatten()])
  expect salvaged(card) == Report { pieces: rows(0, 1) + lost(2, 4), row_count: 6 }
}

test "a fragment that comes after the end isn't read, but can be salvaged alone" {
  parts = parts_of(striped, scanned)
  (head, tail) = (parts[..4].flatten(), parts[4..].flatten())
  expect salvaged(tail + head, striped) == Report { pieces: lost(0, 4) + rows(4, 5), row_count: 6 }
  expect salvaged(head, striped) == Report { pieces: rows(0, 3), row_count: none }
}

test "a good copy after the end isn't read" {
  var parts = parts_of(striped, scanned)
  parts[2].fill(0)
  expect salvaged(parts.flatten() + encode(striped, scanned), each(none, some(striped)))
    == Report { pieces: rows(0, 1) + lost(2, 2) + rows(4, 5), row_count: 6 }
}

// Each is a strip's first row, a whole strip, or the last bytes, which are part 6.
const fragments: List<List<Int>> = [[0], [0, 1], [2], [2, 3], [4], [4, 5], [6]]

test "in any order, a row comes back unless a later row or the end came first" (picks: List<u8>) {
  parts = parts_of(striped, scanned)
  order = picks.flat_map(pick => fragments[Int(pick) % fragments.size])
  card = order.flat_map(part => parts[part])

  var given = List<Int>()
  for at, part in order {
    if part < 6 and order[..at].all(earlier => earlier < part) { given.push(part) }
  }

  made = Scene { settings: striped, distances: scanned }
  expected = report_of(made, given, if order.has(6) { 6 } else { none }, 0, 6)
  for chunk_size in [1, 10_000] {
    expect salvage(Salvager(striped), card, chunk_size) == expected
  }
}
