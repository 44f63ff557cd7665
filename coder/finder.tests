import ./frames { FrameWriter }
import ./marks { mark_of }
import ./settings { Allowance, Strips }

const chosen = Settings {
  columns: 1,
  tolerance: Allowance {},
  jump: Allowance {},
  strips: Strips { rows: 3, sweep_number: 1 },
}

fn put_mark(edit writer: FrameWriter, kind: marks.MarkKind, row: Size) {
  writer.put(mark_of(tag_of(chosen) else panic("strips have a tag"), kind, row, writer.checksum))
}

// The finder doesn't look inside a row, so each of these is one byte.
fn strip(first_row: Size, rows: [u8]) -> List<u8> {
  var writer = FrameWriter(2)
  _ = writer.take_ready()
  put_mark(edit writer, :strip, first_row)
  for row in rows { writer.put([row]) }
  writer.take_ready()
}

fn end(rows: Size) -> List<u8> {
  var writer = FrameWriter(2)
  _ = writer.take_ready()
  put_mark(edit writer, :end, rows)
  writer.take_ready()
}

// Returns each row's number and byte, and the count of rows.
fn found_in(bytes: [u8]) -> (List<(Int, u8)>, Int?) {
  var finder = RowFinder(chosen), found = List<(Int, u8)>()
  for chunk in bytes.chunks(each(1, 7, 1000)) {
    finder.push(chunk)
    while finder.next(chosen) is some(row) { found.push((row.number, row.payload[0])) }
  }

  (found, finder.row_count)
}

test "rows are found among junk, until the end" {
  bytes = concat(["junk", strip(0, "ab"), [0, 0, 0], strip(6, "g"), end(8), strip(9, "j")])
  expect found_in(bytes) == ([(0, 'a'), (1, 'b'), (6, 'g')], 8)
}

test "a size that has grown hides no later strip" {
  expect found_in(strip(0, "a") + [36] + strip(3, "d")) == ([(0, 'a'), (3, 'd')], none)
}

test "a mark with any flipped bit is passed over" {
  for bit in 0..8 * mark_size {
    var bytes = strip(3, "d")
    bytes[bit / 8] ^= u8(1) << (bit % 8)
    var finder = RowFinder(chosen)
    finder.push(bytes)
    expect finder.next(chosen) is none and finder.trail is none and finder.row_count is none
  }
}

test "an earlier strip, or an end before the rows that were found, is skipped" {
  expect found_in(concat([strip(3, "d"), strip(0, "abc"), end(3), strip(6, "g")]))
    == ([(3, 'd'), (6, 'g')], none)
}

test "a second copy of a strip adds only what follows from the first" {
  expect found_in(strip(0, "a") + strip(0, "ab")) == ([(0, 'a'), (1, 'b')], none)
  expect found_in(strip(0, "a") + strip(0, "xyz")) == ([(0, 'a')], none)
}

test "an empty payload doesn't end a sweep that has strips" {
  var writer = FrameWriter(2)
  put_mark(edit writer, :strip, 0)
  writer.put("a")
  writer.put([])
  writer.put("c")
  expect found_in(writer.take_ready() + strip(3, "d")) == ([(0, 'a'), (3, 'd')], none)
}

test "a frame and the next mark can share a byte" {
  // One row in 256 has a checksum that ends as a mark begins.
  rows = List.filled_by(4096, i => concat([[u8(i / 256), u8(i % 256)]]))
  sharing = rows.first_where(row => strip(0, row).last() == 21) else panic("none does")
  first = strip(0, sharing)
  expect found_in(first[..first.size - 1] + strip(3, "d"))
    == ([(0, sharing[0]), (1, sharing[1]), (3, 'd')], none)
}

test "a forged row number can't overflow" {
  last = Size.largest() - 1
  expect found_in(strip(last, "ab")) == ([(last, 'a')], none)
}

test "the finder lets go of junk" {
  var finder = RowFinder(chosen)
  finder.push(strip(0, "a"))
  for _ in 0..1000 {
    finder.push([21, 0, 255])
    while finder.next(chosen) is not none {}
    expect finder.buffer.size < 3 * mark_size
  }
}
