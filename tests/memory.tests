// Rule 7. The limit counts all that the encoder and the decoder hold, in whatever field.
// test/memory.stet has far taller sweeps, which show a slower leak.

import cavescan { DecodeError, Decoder, Encoder }
import random
import tasks
import ./scenes { winding_trench }

// Passes rough rows, with gaps and jumps, through both. Returns how many came back.
fn stream(rows: Int, chunk_size: Size) -> Int {
  var encoder = Encoder(winding_trench(50)), decoder = Decoder()
  var rng = random.new(1), count = 0
  for _ in 0..rows {
    row = List.filled_by(12, _ => if rng.chance(0.1) { 0 } else { u32(5000 + rng.below(1000)) })
    for chunk in encoder.add_row(row).chunks(chunk_size) {
      decoder.push(chunk)
      while decoder.next_row() is not none { count += 1 }
    }
  }

  decoder.push(encoder.finish())
  decoder.finish()
  count
}

test "a tall sweep fits in the same memory as a short one" {
  set_time_limit(120s)
  rows = each(10, 20_000)
  chunk_size = each(5, 1000)
  limits = tasks.Limits { memory: 192 << 10 }
  expect tasks.isolated(limits: limits, () => stream(rows, chunk_size)) == rows
}

// A caller may read to the card's end, and leave it to `finish` to say what went wrong.
fn stream_damaged(rows: Int) {
  var encoder = Encoder(winding_trench(50)), decoder = Decoder()
  for y in 0..rows {
    var bytes = encoder.add_row(List.filled(12, u32(5000)))
    if y == 3 { bytes[4] ^= 1 }
    decoder.push(bytes)
    while (decoder.next_row() catch _ { none }) is not none {}
  }

  decoder.finish()
}

test "a tall sweep that's damaged fits in the same memory too" {
  set_time_limit(120s)
  limits = tasks.Limits { memory: 192 << 10 }
  expect tasks.isolated(limits: limits, () => stream_damaged(20_000)) fails DecodeError.damaged(_)
}
