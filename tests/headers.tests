// A trench that isn't a rectangle takes many areas, so a header has no limit on its size.

import cavescan { Decoder, Settings, encode }
import leb128
import ./helpers/scenes { winding_trench }

// These headers' sizes take one, two and three bytes. test/large.stet has one that takes four.
test "a long header comes back, in chunks of any size" {
  set_time_limit(120s)
  settings = winding_trench(each(20, 100, 4000))
  var decoder = Decoder()
  for chunk in encode(settings, []).chunks(each(1, 7, 4096, 100_000)) {
    decoder.push(chunk)
    expect decoder.next_row() is none
  }

  expect decoder.finish() succeeds
  expect decoder.settings() is some(found) and found == settings
}

// Returns how many bytes a decoder takes before it finds that the header is damaged.
fn bytes_until_refused(file: [u8]) -> Int? {
  var decoder = Decoder()
  for at, byte in file {
    decoder.push([byte])
    _ = decoder.next_row() catch :damaged(5) { return at + 1 }
  }

  none
}

test "a header whose size has grown is refused without waiting for the rest of the file" {
  set_time_limit(120s)
  settings = Settings { ..winding_trench(each(0, 100)), columns: each(12, 200) }
  distance = each(u32(0), 5000)
  file = encode(settings, List.filled(100 * settings.columns, distance))
  var start = 5
  size = leb128.read(file, edit start) else panic("a header has a size")

  var flipped = copy file, huge = copy file[..5]
  flipped[start - 1] ^= 0x80
  leb128.put(edit huge, 1 << 40)
  for damaged in [flipped, huge + file[start..]] {
    expect bytes_until_refused(damaged) is some(taken) and taken <= 2 * size + 100
  }
}
