// Rule 9, for bytes that are out of order. Salvage goes forward only, and stops at the sweep's end.

import cavescan { Salvager }
import ./helpers/cards { Report, lost, report_of, salvage, salvaged }
import ./helpers/samples { pillar }

test "an early copy of the end costs every later row" {
  parts = pillar.parts()
  card = concat([parts[..2].flatten(), parts[6], parts[2..].flatten()])
  expect salvaged(card) == Report { pieces: pillar.rows(0, 1) + lost(2, 4), row_count: 6 }
}

test "a fragment that comes after the end isn't read, but can be salvaged alone" {
  parts = pillar.parts()
  (head, tail) = (parts[..4].flatten(), parts[4..].flatten())
  expect salvaged(tail + head, pillar.settings)
    == Report { pieces: lost(0, 4) + pillar.rows(4, 5), row_count: 6 }
  expect salvaged(head, pillar.settings) == Report { pieces: pillar.rows(0, 3), row_count: none }
}

test "a good copy after the end isn't read" {
  card = pillar.parts_with_row_zeroed(2).flatten() + pillar.file()
  expect salvaged(card, each(none, some(pillar.settings)))
    == Report { pieces: pillar.rows(0, 1) + lost(2, 2) + pillar.rows(4, 5), row_count: 6 }
}

// Each is a strip's first row, a whole strip, or the last bytes, which are part 6.
const fragments: List<List<Int>> = [[0], [0, 1], [2], [2, 3], [4], [4, 5], [6]]

test "in any order, a row comes back unless a later row or the end came first" (picks: List<u8>) {
  parts = pillar.parts()
  order = picks.flat_map(pick => fragments[Int(pick) % fragments.size])
  card = order.flat_map(part => parts[part])

  var given = List<Int>()
  for at, part in order {
    if part < 6 and order[..at].all(earlier => earlier < part) { given.push(part) }
  }

  expected = report_of(pillar.scene(), given, if order.has(6) { 6 } else { none }, 0, 6)
  for chunk_size in [1, 10_000] {
    expect salvage(Salvager(pillar.settings), card, chunk_size) == expected
  }
}
