// Once a decoder or a previewer has found that a file is bad, every later call fails in that way.

import cavescan { DecodeError, Decoder, Previewer }
import ./helpers/samples { pillar }

test "damage that finish finds is final, and is reported ahead of discarded rows" {
  card = pillar.parts_with_row_zeroed(3).flatten()
  var decoder = Decoder(), previewer = Previewer()
  decoder.push(card)
  previewer.push(card)

  error = DecodeError.damaged(110)
  expect "{error}" == "the sweep is damaged, in the frame that starts at byte 110"
  for _ in 0..2 {
    expect decoder.finish() fails error
    expect decoder.next_row() fails error
    expect previewer.finish() fails error
    expect previewer.next_row() fails error
  }
}

test "a byte that's pushed after finish has succeeded is refused" {
  var decoder = Decoder(), previewer = Previewer()
  decoder.push(pillar.file())
  previewer.push(pillar.file())
  for _ in 0..6 { expect decoder.next_row() is not none }
  for _ in 0..3 { expect previewer.next_row() is not none }
  expect decoder.finish() succeeds
  expect previewer.finish() succeeds

  decoder.push([0])
  previewer.push([0])
  error = DecodeError.trailing_bytes(201)
  expect "{error}" == "there's more data after the sweep, at byte 201"
  expect decoder.finish() fails error
  expect decoder.next_row() fails error
  expect previewer.finish() fails error
  expect previewer.next_row() fails error
}
