// Rules 8 and 9, for made-up sweeps under random damage. Each byte on the card remembers its place
// in the file, so the test knows which rows have to come back without knowing how they're found.

import cavescan { DecodeError, Salvager, Settings, decode, encode }
import random
import ./helpers/cards { Report, parts_of, report_of, salvage }
import ./helpers/samples { pillar }
import ./helpers/scenes { Scene, scene, with_strips }

const version_place = 4

// `place` is none for a byte that's foreign to the file.
data Byte { value: u8, place: Int? = none }

// `starts` has the place of each row's bytes, then that of the last bytes, and then the file's
// size.
type Card { bytes: List<Byte>, starts: List<Int>, header_size: Int }

fn written(made: Scene) -> Card {
  parts = parts_of(made.settings, made.distances)
  file = parts.flatten()
  empty = encode(made.settings, [])
  Card {
    bytes: List.filled_by(file.size, i => Byte { value: file[i], place: i }),
    starts: List.filled_by(parts.size + 1, y => parts[..y].sum(part => part.size)),
    header_size: empty.size - parts[parts.size - 1].size,
  }
}

// Removes some bytes, puts others in, or both. Half the time it's just where a row begins, and the
// bytes may be the older sweep's from the same place.
fn Card.damage(edit self, edit rng: random.Rng, older: [u8]) {
  place = @starts[rng.below(@starts.size)]
  row_start = @bytes.find_where(byte => byte.place == place) else 0
  at = if rng.chance(0.5) { row_start } else { rng.below(@bytes.size + 1) }
  size = 1 + rng.below(1 << rng.below(10))
  inserted: List<u8> = match rng.below(5) {
    0 => []
    1 => List.filled(size, u8(255 * rng.below(2)))
    2 => List.filled_by(size, _ => u8(rng.below(256)))
    3 => older[min(at, older.size)..].first_items(size)
    else => older[rng.below(older.size)..].first_items(size)
  }

  end = if rng.chance(0.7) { min(at + size, @bytes.size) } else { at }
  @bytes = @bytes[..at] + inserted.map(value => Byte { value }) + @bytes[end..]
}

// Whether the file's bytes `start..end` are all on the card, side by side.
fn Card.has_intact(self, start: Int, end: Int) -> Bool {
  at = @bytes.find_where(byte => byte.place == start) else return false
  (@bytes.slice(at, at + end - start) else return false).map(byte => byte.place)
    == List.filled_by(end - start, i => some(start + i))
}

// Whether the version and the settings are intact, and where they were written.
fn Card.has_settings(self) -> Bool {
  @bytes.get(version_place)?.place == version_place and @has_intact(version_place, @header_size)
}

fn Card.values(self) -> List<u8> { @bytes.map(byte => byte.value) }

// The card held a sweep like this one before, with another number or else another tolerance.
fn damaged(made: Scene, edit rng: random.Rng) -> Card {
  var card = written(made), older = made.settings
  if edit older.strips is some(strips) and rng.chance(0.5) {
    strips.sweep_number ^= u64(1) << rng.below(64)
  } else {
    older.tolerance.fixed ^= 1
  }

  older_file = encode(older, made.distances.reversed())
  for _ in 0..rng.below(6) { card.damage(edit rng, older_file) }
  card
}

fn expect_salvage(made: Scene, card: Card, supplied: Settings?, edit rng: random.Rng) {
  rows = made.distances.size / made.settings.columns
  report = salvage(Salvager(supplied), card.values(), 1 << 20)
  given = report.pieces.filter_map(piece => if piece is :row(y, _) { y } else { none })

  // Each row that's given is the true one, and the rest are losses, in order.
  expect report == report_of(made, given, report.row_count, 0, rows)
  expect report.row_count is none or report.row_count == rows

  // No row is lost that needn't be.
  height = made.settings.strips?.rows else rows + 1
  for y in 0..=rows {
    start = if made.settings.strips is none {
      version_place
    } else {
      max(card.starts[if y < rows { y - y % height } else { y }], card.header_size)
    }

    if card.has_intact(start, card.starts[y + 1]) {
      expect if y < rows { given.has(y) } else { report.row_count == rows }
    }
  }

  // Any range, in any chunks, gives its own part of the same report.
  (first, count) = (rng.below(rows + 2), rng.below(rows + 2))
  chunk_size = 1 + rng.below(1 << rng.below(8))
  expect salvage(Salvager(supplied), card.values(), chunk_size) == report
  expect salvage(Salvager(supplied, first, count), card.values(), chunk_size)
    == report_of(made, given, report.row_count, first, first + count)
}

test "damage costs only rows of the strips that it touches, and none is made up" (seed: Int) {
  set_time_limit(120s)
  var made = scene(seed), rng = random.new(seed)
  made.settings = with_strips(made.settings, 1 + rng.below(4))
  card = damaged(made, edit rng)
  expect_salvage(made, card, made.settings, edit rng)
  if card.has_settings() { expect_salvage(made, card, none, edit rng) }
}

test "without strips, the rows before the damage come back" (seed: Int) {
  set_time_limit(120s)
  made = scene(seed)
  var rng = random.new(seed)
  card = damaged(made, edit rng)
  if card.has_settings() { expect_salvage(made, card, none, edit rng) }
}

type Answer = report(Report) | failure(DecodeError)

fn answer(take salvager: Salvager, card: [u8], chunk_size: Size) -> Answer {
  Answer.report(salvage(salvager, card, chunk_size)) catch error { Answer.failure(error) }
}

test "the first four bytes only decide how salvage fails" (seed: Int, letters: [u8; 4]) {
  set_time_limit(120s)
  var made = scene(seed), rng = random.new(seed)
  if rng.chance(0.5) { made.settings = with_strips(made.settings, 1 + rng.below(4)) }
  bytes = damaged(made, edit rng).values()
  rest = bytes[min(version_place, bytes.size)..]
  (first, count) = (rng.below(3), rng.below(12))

  var expected = answer(Salvager(none, first, count), concat(["CAVE", rest]), 1 << 20)
  card = concat([letters, rest])
  if not card.starts_with("CAVE") {
    expect decode(card) fails :not_a_sweep
    if expected is :failure(_) { expected = :failure(:not_a_sweep) }
  }

  expect answer(Salvager(none, first, count), card, 1 + rng.below(8)) == expected
}

test "any one changed byte costs only the rows that need it" {
  set_time_limit(120s)
  made = each(pillar, pillar.without_strips()).scene()
  whole = written(made)
  var rng = random.new(1)
  for at, byte in whole.bytes {
    var card = copy whole
    card.bytes[at] = Byte { value: byte.value ^ u8(1 + rng.below(255)) }
    if card.has_settings() {
      expect_salvage(made, card, none, edit rng)
    } else {
      expect answer(Salvager(), card.values(), 1) is :failure(_)
    }
  }
}

test "ordinary reading refuses a damaged file with strips" (seed: Int) {
  set_time_limit(120s)
  var made = scene(seed), rng = random.new(seed)
  made.settings = with_strips(made.settings, 1 + rng.below(4))
  card = damaged(made, edit rng)

  // The older sweep may have covered all of this one, and then it's a good file.
  sweep = decode(card.values()) catch _ { return }
  expect card.values() == encode(made.settings, made.distances) or sweep.settings != made.settings
}
