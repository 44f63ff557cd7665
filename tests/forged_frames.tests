// Damage to a file stops at a checksum, so only forged frames reach the decoder's code behind it.

import cavescan { Allowance, DecodeError, Decoder, Settings, decode, no_return }
import ../coder/frames { FrameWriter }
import ../coder/header { header_of }
import ../coder/marks { mark_of }
import ../coder/rows { RowEncoder }
import ./helpers/layout { strip_tag }
import ./helpers/samples { trench, trench_in_strips }

test "a decoder doesn't carry on after a bad row with a good checksum" {
  var writer = FrameWriter(1), encoder = RowEncoder(trench.settings), decoder = Decoder()
  writer.put(header_of(trench.settings))
  decoder.push(writer.take_ready())
  writer.put([1, 2, 3])
  writer.put(encoder.encode(trench.scanned[..4]))
  decoder.push(writer.take_ready())
  for _ in 0..2 { expect decoder.next_row() fails :damaged(24) }
}

test "a mark that's wrong or left out is refused, though its checksum is good" {
  var writer = FrameWriter(2), encoder = RowEncoder(trench_in_strips.settings)
  writer.put(header_of(trench_in_strips.settings))
  start = writer.take_ready()
  tag = strip_tag(trench_in_strips.settings)
  link = writer.checksum
  writer.put(
    each(
      mark_of(tag + 1, :strip, 0, link),
      mark_of(tag, :strip, 2, link),
      mark_of(tag, :strip, 0, link + 1),
      mark_of(tag, :end, 1, link),
      encoder.encode(trench.scanned[..4]),
      [],
    )
  )
  expect decode(start + writer.take_ready()) fails DecodeError.damaged(start.size)
}

test "a forged row is refused, or has gaps just where it says" (junk: List<u8>, flips: List<u16>) {
  var writer = FrameWriter(1), encoder = RowEncoder(trench.settings)
  writer.put(header_of(trench.settings))
  writer.put(encoder.encode(trench.scanned[..4]))
  var forged = junk + encoder.encode(trench.scanned[4..8])
  for flip in flips { forged[Int(flip) / 8 % forged.size] ^= u8(1) << (flip % 8) }
  writer.put(forged)
  writer.put([])

  sweep = decode(writer.take_ready()) catch :damaged(_) { return }
  expect sweep.distances.map(d => d == no_return) == sweep.cells.map(cell => cell == :missing)
}

test "a forged header, or a level that's off the ladder, is refused" {
  var writer = FrameWriter(1)
  writer.put([0])
  expect decode(writer.take_ready()) fails :damaged(5)

  var exact = RowEncoder(Settings { ..trench.settings, tolerance: Allowance {} })
  writer = FrameWriter(1)
  writer.put(header_of(trench.settings))
  writer.put(exact.encode([1_000_000, 0, 0, 0]))
  expect decode(writer.take_ready()) fails :damaged(24)
}
