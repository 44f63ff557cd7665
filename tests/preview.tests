// Checks the preview on small sweeps, and how it fails when a file is bad.

import cavescan { Allowance, Area, DecodeError, Decoder, Previewer, Settings, decode, encode }
import random
import ./helpers/cards { Preview, all_at_once, parts_of, preview }
import ./helpers/samples { pillar }
import ./helpers/scenes { scene, with_strips }

fn exact(columns: Int) -> Settings {
  Settings { columns, tolerance: Allowance {}, jump: Allowance { fixed: 50 } }
}

// Expects the same when the bytes come all at once, and one at a time.
fn expect_preview(file: [u8], rows: List<List<u32>>, error: DecodeError? = none) {
  for chunk_size in [all_at_once, 1] { expect preview(file, chunk_size) == Preview { rows, error } }
}

const three_by_three: List<u32> = [1000, 1001, 1010, 1002, 1002, 1013, 1020, 1023, 1030]

test "a preview's row is ready as soon as both its rows have come" {
  parts = parts_of(exact(4), [1000, 1002, 1010, 1011, 1004, 1006, 1012, 1013])
  expect_preview(parts.flatten(), [[1003, 1012]])
  expect_preview(parts[0], [], :truncated)
  expect_preview(parts[0] + parts[1], [[1003, 1012]], :truncated)
}

test "the last blocks are smaller, with strips or without" {
  settings = each(exact(3), with_strips(exact(3), 1), with_strips(exact(3), 3))
  expect_preview(encode(settings, three_by_three), [[1001, 1012], [1022, 1030]])
}

test "cells with no return don't count" {
  file = encode(exact(6), [1000, 0, 0, 0, 0, 1020, 1003, 1004, 0, 0, 0, 0])
  expect_preview(file, [[1002, 0, 1020]])
}

test "the mean is of the restored distances" {
  settings = Settings { ..exact(2), tolerance: Allowance { fixed: 2 } }
  file = encode(settings, [1000, 1003, 1001, 0, 1002, 1005])
  expect decode(file).distances == [998, 1003, 1003, 0, 1003, 1003]
  expect_preview(file, [[1001], [1003]])
}

test "the largest distances don't overflow" {
  file = encode(exact(2), [4294967295, 4294967295, 4294967295, 4294967294])
  expect_preview(file, [[4294967295]])
}

test "a sweep may have one cell, or no rows" {
  expect_preview(encode(exact(1), [7]), [[7]])
  expect_preview(encode(exact(1), []), [])
}

test "an empty file is cut short" { expect_preview([], [], :truncated) }

test "a last row with no partner waits for the file's end" {
  expect_preview(parts_of(exact(3), three_by_three)[..3].flatten(), [[1001, 1012]], :truncated)
}

test "a row whose partner is damaged isn't shown" {
  var parts = parts_of(exact(3), three_by_three)
  parts[1].fill(0)
  expect_preview(parts.flatten(), [], :damaged(parts[0].size))
}

test "a last row with no partner comes before stray bytes are refused" {
  file = encode(each(exact(3), with_strips(exact(3), 2)), three_by_three)
  expect_preview(file + [0], [[1001, 1012], [1022, 1030]], :trailing_bytes(file.size))
}

test "no point is shown between a ledge and the wall, even at a strip's edge" {
  settings = each(exact(6), with_strips(exact(6), 1))
  file = encode(settings, [1000, 5000, 5000, 5002, 0, 5000, 1004, 5002, 1000, 1002, 1000, 0])
  expect_preview(file, [[1002, 1001, 1000]])
}

test "one stray return is shown in front of the wall" {
  expect_preview(encode(exact(2), [5000, 5002, 300, 5004]), [[300]])
}

test "a jump that rounding has hidden still isn't averaged" {
  settings = Settings { ..exact(2), tolerance: Allowance { fixed: 2 } }
  expect decode(encode(settings, [996, 1047])).distances == [998, 1048]
  expect_preview(encode(settings, [996, 1047]), [[998]])
  expect_preview(encode(settings, [996, 0, 0, 1047]), [[998]])
}

test "corners in an excavation are judged by its tolerance" {
  settings = Settings {
    ..exact(2),
    tolerance: Allowance { fixed: 12 },
    excavations: [Area { first_row: 0, first_column: 0, rows: 2, columns: 2 }],
  }

  expect_preview(encode(settings, [1000, 0, 0, 1050]), [[1025]])
}

test "a preview that was cut short can be continued, and gives the full sweep's settings" {
  parts = parts_of(exact(3), three_by_three)
  var previewer = Previewer()
  expect previewer.settings() is none
  previewer.push(parts[..3].flatten())
  expect previewer.next_row() == [1001, 1012]
  expect previewer.settings() is some(settings) and settings == exact(3)
  expect previewer.finish() fails :truncated

  previewer.push(parts[3])
  expect previewer.next_row() == [1022, 1030]
  expect previewer.finish() succeeds
  expect previewer.next_row() is none
}

test "once finish has discarded a preview's row, no later one is given" {
  parts = parts_of(exact(3), three_by_three)
  var previewer = Previewer()
  previewer.push(parts[..each(2, 3)].flatten())
  expect previewer.finish() fails :truncated
  expect previewer.next_row() fails :rows_discarded
}

test "finish checks the rows that weren't taken, and a lone last row counts as one" {
  var previewer = Previewer()
  previewer.push(encode(exact(3), three_by_three[..each(3, 6, 9)]))
  expect previewer.finish() succeeds
  expect previewer.finish() succeeds
  expect previewer.next_row() fails :rows_discarded
}

test "finish keeps a row that still waits for its partner" {
  parts = pillar.parts()
  var previewer = Previewer()
  previewer.push(parts[0])
  expect previewer.finish() fails :truncated

  previewer.push(parts[1..].flatten())
  for mean in [u32(1001), 1003, 1005] { expect previewer.next_row() == [mean] }
  expect previewer.next_row() is none
  expect previewer.finish() succeeds
}

test "after finish has discarded a preview's row, the rest of the file can still be checked" {
  parts = pillar.parts()
  var previewer = Previewer()
  previewer.push(parts[..2].flatten())
  expect previewer.finish() fails :truncated

  previewer.push(parts[2..].flatten())
  expect previewer.next_row() fails :rows_discarded
  expect previewer.finish() succeeds
  expect previewer.next_row() fails :rows_discarded
}

test "damage that a preview's finish finds is final, and is reported ahead of discarded rows" {
  var previewer = Previewer()
  previewer.push(pillar.parts_with_row_zeroed(3).flatten())
  for _ in 0..2 {
    expect previewer.finish() fails :damaged(110)
    expect previewer.next_row() fails :damaged(110)
  }
}

test "a byte that's pushed after a preview has finished is refused" {
  var previewer = Previewer()
  previewer.push(pillar.file())
  for _ in 0..3 { expect previewer.next_row() is not none }
  expect previewer.finish() succeeds

  previewer.push([0])
  expect previewer.finish() fails :trailing_bytes(201)
  expect previewer.next_row() fails :trailing_bytes(201)
}

// Returns how many rows ordinary reading gives, and how it ends.
fn read_in_full(card: [u8]) -> (Int, DecodeError?) {
  var decoder = Decoder(), rows = 0
  decoder.push(card)
  {
    while decoder.next_row() is not none { rows += 1 }
    decoder.finish()
  } catch error {
    return (rows, error)
  }

  (rows, none)
}

test "a bad file fails as in ordinary reading, after the rows that were ready" (seed: Int) {
  made = scene(seed)
  var rng = random.new(seed)
  settings = if rng.chance(0.5) { made.settings } else { with_strips(made.settings, 3) }
  var card = encode(settings, made.distances)
  whole = preview(card, all_at_once).rows
  at = rng.below(card.size)
  if rng.chance(0.5) { card.truncate(at) } else { card[at] ^= u8(1) << rng.below(8) }

  (rows, error) = read_in_full(card)
  expect error is not none
  expect preview(card, each(1, 7, 100_000)) == Preview { rows: whole[..rows / 2], error }
}
