// Rule 6, for a file with wrong bits or bytes. Ordinary reading refuses it, and says where.

import cavescan { DecodeError, Decoder, Encoder, Settings, decode, encode }
import ./helpers/layout { frame_offsets }
import ./helpers/samples { pillar, trench, trench_in_strips }

// Flips each bit, and expects the rows before its frame, and then a failure that names the frame.
fn expect_each_flip_found(settings: Settings, distances: [u32], chunk_size: Size) {
  file = encode(settings, distances)
  expected = decode(file).distances
  height = settings.strips?.rows
  offsets = frame_offsets(file)
  for bit in 0..8 * file.size {
    at = bit / 8
    var damaged = copy file, decoder = Decoder(), restored = List<u32>()
    damaged[at] ^= u8(1) << (bit % 8)
    for chunk in damaged.chunks(chunk_size) {
      decoder.push(chunk)
      while (decoder.next_row() catch _ { none }) is some(row) { restored.extend(row.distances) }
    }

    frame = offsets.count(offset => offset <= at) - 1
    error: DecodeError = match at {
      0..=3 => :not_a_sweep
      4 => :unknown_version(damaged[4])
      else => :damaged(offsets[frame])
    }

    // The frames before this one are the header, the rows, and a mark for each strip.
    after_header = max(frame - 1, 0)
    marks = if height is some(rows) { after_header.ceil_div(rows + 1) } else { 0 }
    expect restored == expected[..(after_header - marks) * settings.columns]
    expect decoder.finish() fails error
    expect decoder.next_row() fails error
  }
}

test "any flipped bit is reported where it is, after just the rows before it" {
  set_time_limit(120s)
  expect_each_flip_found(each(trench, trench_in_strips).settings, trench.scanned, each(1, 1000))
}

test "a flipped bit is found in a size of two bytes" {
  set_time_limit(120s)
  excavations = List.filled(32, trench.settings.excavations[0])
  expect_each_flip_found(Settings { ..trench.settings, excavations }, trench.scanned[..4], 1000)
}

// No checksum covers the version, but a header of one has the wrong count of numbers for the other.
test "a file that's changed to the other version is refused" {
  var file = each(trench, trench_in_strips).file()
  file[4] = 3 - file[4]
  expect decode(file) fails :damaged(5)
}

test "a complete file with a larger header size is damaged, and not cut short" {
  var file = trench.file()
  file[5] ^= 0x80
  expect decode(file) fails :damaged(5)
}

test "a row whose size is impossible is refused without waiting for it" {
  var encoder = Encoder(trench.settings), decoder = Decoder()
  first = encoder.add_row(trench.scanned[..4])
  decoder.push(first + [120])
  expect decoder.next_row() is not none and decoder.next_row() is none

  decoder = Decoder()
  decoder.push(first + [121])
  expect decoder.next_row() is not none
  expect decoder.next_row() fails DecodeError.damaged(first.size)
}

test "a changed byte is found anywhere in a long header or a long row" {
  set_time_limit(120s)
  excavations = List.filled(300, trench.settings.excavations[0])
  settings = Settings { ..trench.settings, columns: 1000, excavations }
  file = encode(settings, List.filled_by(1000, x => u32(x * x * x * 31 % 1_000_003)))
  [header, row, end] = frame_offsets(file) else panic("one row takes three frames")
  expect row - header > 1000 and end - row > 1000

  // This skips each size's two bytes, since several wrong bits there can look like a cut.
  for at in header + 2..end by 7 {
    if row <= at < row + 2 { continue }
    var damaged = copy file
    damaged[at] ^= u8(1 + at % 255)
    frame = if at < row { header } else { row }
    expect decode(damaged) fails DecodeError.damaged(frame)
  }
}

test "damage that finish finds is final, and is reported ahead of discarded rows" {
  var decoder = Decoder()
  decoder.push(pillar.parts_with_row_zeroed(3).flatten())
  for _ in 0..2 {
    expect decoder.finish() fails :damaged(110)
    expect decoder.next_row() fails :damaged(110)
  }
}
