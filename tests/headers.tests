// A trench that isn't a rectangle takes many areas, so a header has no limit on its size.

import cavescan { Decoder, encode }
import ./scenes { winding_trench }

// These headers' sizes take one, two and three bytes. test/large.stet has one that takes four.
test "a long header comes back, in chunks of any size" {
  set_time_limit(120s)
  settings = winding_trench(each(20, 100, 4000))
  var decoder = Decoder()
  for chunk in encode(settings, []).chunks(each(1, 7, 4096, 100_000)) {
    decoder.push(chunk)
    expect decoder.next_row() is none
  }

  expect decoder.finish() succeeds
  expect decoder.settings() is some(found) and found == settings
}
