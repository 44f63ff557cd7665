// Once a decoder or a previewer has found that a file is bad, every later call fails in that way.

import cavescan { DecodeError, Decoder, Previewer, encode }
import ./helpers/cards { parts_of }
import ./helpers/pillar { scanned, striped }

test "damage that finish finds is final, and is reported ahead of discarded rows" {
  var parts = parts_of(striped, scanned), decoder = Decoder(), previewer = Previewer()
  parts[3].fill(0)
  decoder.push(parts.flatten())
  previewer.push(parts.flatten())

  error = DecodeError.damaged(110)
  expect "{error}" == "the sweep is damaged, in the frame that starts at byte 110"
  for _ in 0..2 {
    expect decoder.finish() fails error
    expect decoder.next_row() fails error
    expect previewer.finish() fails error
    expect previewer.next_row() fails error
  }
}

test "a byte that's pushed after finish has succeeded is refused" {
  var decoder = Decoder(), previewer = Previewer()
  decoder.push(encode(striped, scanned))
  previewer.push(encode(striped, scanned))
  for _ in 0..6 { expect decoder.next_row() is not none }
  for _ in 0..3 { expect previewer.next_row() is not none }
  expect decoder.finish() succeeds
  expect previewer.finish() succeeds

  decoder.push([0])
  previewer.push([0])
  error = DecodeError.trailing_bytes(201)
  expect "{error}" == "there's more data after the sweep, at byte 201"
  expect decoder.finish() fails error
  expect decoder.next_row() fails error
  expect previewer.finish() fails error
  expect previewer.next_row() fails error
}
