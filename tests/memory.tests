// Rule 7. The limit counts all that the encoder and the readers hold, in whatever field.
// test/memory.stet has far taller sweeps, which show a slower leak.

import cavescan { DecodeError, Decoder, Encoder, Salvager, Settings }
import leb128
import random
import ./helpers/cards { Report, salvage, sector_size }
import ./helpers/limits { little_memory, run_within }
import ./helpers/samples { Sample, pillar }
import ./helpers/scenes { winding_trench }

// Passes rough rows, with gaps and jumps, through both. Returns how many came back.
fn stream(rows: Int, chunk_size: Size) -> Int {
  var encoder = Encoder(winding_trench(50)), decoder = Decoder()
  var rng = random.new(1), count = 0
  for _ in 0..rows {
    row = List.filled_by(12, _ => if rng.chance(0.1) { 0 } else { u32(5000 + rng.below(1000)) })
    for chunk in encoder.add_row(row).chunks(chunk_size) {
      decoder.push(chunk)
      while decoder.next_row() is not none { count += 1 }
    }
  }

  decoder.push(encoder.finish())
  decoder.finish()
  count
}

test "a tall sweep fits in the same memory as a short one" {
  set_time_limit(120s)
  rows = each(10, 20_000)
  chunk_size = each(5, 1000)
  expect run_within(little_memory, () => stream(rows, chunk_size)) == rows
}

// A caller may read to the card's end, and leave it to `finish` to say what went wrong.
fn stream_damaged(rows: Int) {
  var encoder = Encoder(winding_trench(50)), decoder = Decoder()
  for y in 0..rows {
    var bytes = encoder.add_row(List.filled(12, u32(5000)))
    if y == 3 { bytes[4] ^= 1 }
    decoder.push(bytes)
    while (decoder.next_row() catch _ { none }) is not none {}
  }

  decoder.finish()
}

test "a tall sweep that's damaged fits in the same memory too" {
  set_time_limit(120s)
  expect run_within(little_memory, () => stream_damaged(20_000)) fails DecodeError.damaged(_)
}

fn salvage_in_little_memory(card: [u8], supplied: Settings? = none, first_row: Size = 0) -> Report {
  run_within(little_memory, () => salvage(Salvager(supplied, first_row), card, sector_size))
}

// The size stands where a strip's mark, a row or the end should be.
test "whatever size a frame claims, long damage costs salvage no more than short" {
  set_time_limit(120s)
  (sample, supplied) = each<(Sample, Settings?)>(
    (pillar.without_strips(), none),
    (pillar, none),
    (pillar, pillar.settings),
  )
  parts = sample.parts()
  (spoiled, first_row) = (each(2, 3, 6), each(0, 5))
  for bits in 0..64 {
    var before = parts[..spoiled].flatten()
    leb128.put(edit before, u64(1) << bits)
    after = parts[spoiled + 1..].flatten()
    expect salvage_in_little_memory(
      concat([before, List.filled(250_000, u8(0)), after]),
      supplied,
      first_row,
    ) == salvage_in_little_memory(concat([before, [0], after]), supplied, first_row)
  }
}

test "salvage doesn't hold a card that isn't a sweep, whatever its fifth byte is" (seed: Int) {
  set_time_limit(120s)
  var rng = random.new(seed), card = concat(["JUNK", [u8(rng.below(4))]])
  leb128.put(edit card, u64(1) << rng.below(64))
  card.extend(List.filled_by(500, _ => u8(rng.below(256))).repeat(500))
  expect salvage_in_little_memory(card) fails DecodeError.not_a_sweep
}
