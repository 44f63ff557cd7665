// Rules 6, 8 and 9, for made-up sweeps under random damage.

import cavescan { Salvager, Settings, decode, encode }
import random
import ./helpers/cards { answer, report_of, salvage }
import ./helpers/random_damage { Byte, Card, damaged, version_place, written }
import ./helpers/samples { pillar }
import ./helpers/scenes { Scene, scene, with_strips }

fn expect_salvage(made: Scene, card: Card, supplied: Settings?, edit rng: random.Rng) {
  rows = made.distances.size / made.settings.columns
  report = salvage(Salvager(supplied), card.values(), 1 << 20)
  given = report.pieces.filter_map(piece => if piece is :row(y, _) { y } else { none })

  // Each row that's given is the true one, and the rest are losses, in order.
  expect report == report_of(made, given, report.row_count, 0, rows)
  expect report.row_count is none or report.row_count == rows

  // No row is lost that needn't be.
  height = made.settings.strips?.rows else rows + 1
  for y in 0..=rows {
    start = if made.settings.strips is none {
      version_place
    } else {
      max(card.starts[if y < rows { y - y % height } else { y }], card.header_size)
    }

    if card.has_intact(start, card.starts[y + 1]) {
      expect if y < rows { given.has(y) } else { report.row_count == rows }
    }
  }

  // Any range, in any chunks, gives its own part of the same report.
  (first, count) = (rng.below(rows + 2), rng.below(rows + 2))
  chunk_size = 1 + rng.below(1 << rng.below(8))
  expect salvage(Salvager(supplied), card.values(), chunk_size) == report
  expect salvage(Salvager(supplied, first, count), card.values(), chunk_size)
    == report_of(made, given, report.row_count, first, first + count)
}

test "damage costs only rows of the strips that it touches, and none is made up" (seed: Int) {
  set_time_limit(120s)
  var made = scene(seed), rng = random.new(seed)
  made.settings = with_strips(made.settings, 1 + rng.below(4))
  card = damaged(made, edit rng)
  expect_salvage(made, card, made.settings, edit rng)
  if card.has_settings() { expect_salvage(made, card, none, edit rng) }
}

test "without strips, the rows before the damage come back" (seed: Int) {
  set_time_limit(120s)
  made = scene(seed)
  var rng = random.new(seed)
  card = damaged(made, edit rng)
  if card.has_settings() { expect_salvage(made, card, none, edit rng) }
}

test "any one changed byte costs only the rows that need it" {
  set_time_limit(120s)
  made = each(pillar, pillar.without_strips()).scene()
  whole = written(made)
  var rng = random.new(1)
  for at, byte in whole.bytes {
    var card = copy whole
    card.bytes[at] = Byte { value: byte.value ^ u8(1 + rng.below(255)) }
    if card.has_settings() {
      expect_salvage(made, card, none, edit rng)
    } else {
      expect answer(Salvager(), card.values(), 1) is :failure(_)
    }
  }
}

test "ordinary reading refuses a damaged file with strips" (seed: Int) {
  set_time_limit(120s)
  var made = scene(seed), rng = random.new(seed)
  made.settings = with_strips(made.settings, 1 + rng.below(4))
  card = damaged(made, edit rng)

  // The older sweep may have covered all of this one, and then it's a good file.
  sweep = decode(card.values()) catch _ { return }
  expect card.values() == encode(made.settings, made.distances) or sweep.settings != made.settings
}
