import ./coder/frames { FrameReader }

const trench = Settings {
  columns: 4,
  tolerance: Allowance { fixed: 2, ppm: 1000 },
  jump: Allowance { fixed: 50, ppm: 20_000 },
  excavations: [Area { first_row: 1, first_column: 2, rows: 2, columns: 2 }],
  excavation_tolerance: Allowance { fixed: 1 },
}

const scanned: List<u32> = [9000, 0, 9060, 9100, 9010, 400, 404, 9110, 0, 398, 401, 9123]

test "an empty sweep keeps its settings" {
  expect decode(encode(trench, [])) == Sweep { settings: trench, distances: [], cells: [] }
}

const striped = Settings { ..trench, strips: Strips { rows: 2, sweep_number: 7 } }

test "strips take version 2, and come back with the settings" {
  expect encode(trench, scanned)[4] == 1 and encode(striped, scanned)[4] == 2
  expect decode(encode(striped, scanned)).settings == striped
}

// No checksum covers the version, but a header of one has the wrong count of numbers for the other.
test "a file that's changed to the other version is refused" {
  var file = encode(each(trench, striped), scanned)
  file[4] = 3 - file[4]
  expect decode(file) fails :damaged(5)
}

test "each row can be read as soon as it's written" {
  settings = each(trench, striped)
  var encoder = Encoder(settings), decoder = Decoder(), restored = List<u32>()
  expect decoder.settings() is none
  for row in scanned.chunks(4) {
    decoder.push(encoder.add_row(row))
    restored.extend((decoder.next_row() else panic("the row isn't there")).distances)
    expect decoder.next_row() is none
    expect decoder.finish() fails :truncated
  }

  decoder.push(encoder.finish())
  expect decoder.finish() succeeds
  expect restored == decode(encode(trench, scanned)).distances
}

test "a row of the wrong size is refused, and changes nothing" {
  var encoder = Encoder(trench)
  expect encoder.add_row([1, 2, 3, 4, 5]) fails :wrong_row_size(5)
  expect encoder.add_row(scanned[..4]) + encoder.finish() == encode(trench, scanned[..4])
  expect encode(trench, scanned[..7]) fails :wrong_row_size(3)
}

test "an excavation that's off the grid is refused" {
  expect encode(Settings { ..trench, columns: 3 }, []) fails :stray_excavation(0)
}

test "a file that's cut short anywhere is refused, and can be continued" {
  file = encode(each(trench, striped), scanned)
  for size in 0..file.size {
    expect decode(file[..size]) fails :truncated

    var decoder = Decoder()
    decoder.push(file[..size])
    expect decoder.finish() fails :truncated
    decoder.push(file[size..])
    expect decoder.finish() succeeds
  }
}

test "once finish has discarded a row, the rest aren't passed off as the sweep" {
  file = encode(trench, scanned)

  // This is a file that's cut inside its last row, or else a whole one.
  size = each(file.size - 10, file.size)
  var decoder = Decoder()
  decoder.push(file[..size])
  decoder.finish() catch :truncated {}
  decoder.push(file[size..])
  expect decoder.next_row() fails :rows_discarded
  expect decoder.finish() succeeds
}

type Call = push(u8) | next_row | finish

test "in any order of calls, rows come in turn until finish discards one" (calls: List<Call>) {
  file = encode(trench, scanned)
  restored = decode(file).distances
  row_ends = copy frame_offsets(file)[2..]
  var decoder = Decoder(), pushed = 0, taken = 0, has_discarded = false
  for call in calls {
    is_row_ready = row_ends.count(end => end <= pushed) > taken
    match call {
      :push(size) => {
        chunk = file[pushed..].first_items(size % 40)
        decoder.push(chunk)
        pushed += chunk.size
      }
      :next_row if has_discarded => expect decoder.next_row() fails :rows_discarded
      :next_row if is_row_ready => {
        expect decoder.next_row() is some(row) and row.distances == restored[4 * taken..][..4]
        taken += 1
      }
      :next_row => expect decoder.next_row() is none
      :finish => {
        if pushed < file.size {
          expect decoder.finish() fails :truncated
        } else {
          expect decoder.finish() succeeds
        }

        if is_row_ready { has_discarded = true }
      }
    }
  }
}

// Returns where each frame starts.
fn frame_offsets(file: [u8]) -> List<Int> {
  var reader = FrameReader(), offsets = List<Int>()
  reader.push(file)
  while reader.next(file.size) is some(frame) { offsets.push(frame.offset) }
  offsets
}

// Flips each bit, and expects the rows before its frame, and then a failure that names the frame.
fn expect_each_flip_found(settings: Settings, distances: [u32], chunk_size: Size) {
  file = encode(settings, distances)
  expected = decode(file).distances
  height = settings.strips?.rows
  offsets = frame_offsets(file)
  for bit in 0..8 * file.size {
    at = bit / 8
    var damaged = copy file, decoder = Decoder(), restored = List<u32>()
    damaged[at] ^= u8(1) << (bit % 8)
    for chunk in damaged.chunks(chunk_size) {
      decoder.push(chunk)
      while (decoder.next_row() catch _ { none }) is some(row) { restored.extend(row.distances) }
    }

    frame = offsets.count(offset => offset <= at) - 1
    error: DecodeError = match at {
      0..=3 => :not_a_sweep
      4 => :unknown_version(damaged[4])
      else => :damaged(offsets[frame])
    }

    // The frames before this one are the header, the rows, and a mark for each strip.
    after_header = max(frame - 1, 0)
    marks = if height is some(rows) { after_header.ceil_div(rows + 1) } else { 0 }
    expect restored == expected[..(after_header - marks) * settings.columns]
    expect decoder.finish() fails error
    expect decoder.next_row() fails error
  }
}

test "any flipped bit is reported where it is, after just the rows before it" {
  set_time_limit(120s)
  expect_each_flip_found(each(trench, striped), scanned, each(1, 1000))
}

test "a flipped bit is found in a size of two bytes" {
  set_time_limit(120s)
  excavations = List.filled(32, trench.excavations[0])
  expect_each_flip_found(Settings { ..trench, excavations }, scanned[..4], 1000)
}

test "a complete file with a larger header size is damaged, and not cut short" {
  var file = encode(trench, scanned)
  file[5] ^= 0x80
  expect decode(file) fails :damaged(5)
}

test "a row whose size is impossible is refused without waiting for it" {
  var encoder = Encoder(trench), decoder = Decoder()
  first = encoder.add_row(scanned[..4])
  decoder.push(first + [120])
  expect decoder.next_row() is not none and decoder.next_row() is none

  decoder = Decoder()
  decoder.push(first + [121])
  expect decoder.next_row() is not none
  expect decoder.next_row() fails DecodeError.damaged(first.size)
}

test "a changed byte is found anywhere in a long header or a long row" {
  set_time_limit(120s)
  excavations = List.filled(300, trench.excavations[0])
  settings = Settings { ..trench, columns: 1000, excavations }
  file = encode(settings, List.filled_by(1000, x => u32(x * x * x * 31 % 1_000_003)))
  [header, row, end] = frame_offsets(file) else panic("one row takes three frames")
  expect row - header > 1000 and end - row > 1000

  // This skips each size's two bytes, since several wrong bits there can look like a cut.
  for at in header + 2..end by 7 {
    if row <= at < row + 2 { continue }
    var damaged = copy file
    damaged[at] ^= u8(1 + at % 255)
    frame = if at < row { header } else { row }
    expect decode(damaged) fails DecodeError.damaged(frame)
  }
}

test "bytes after the end are refused" {
  file = encode(each(trench, striped), scanned)
  expect decode(file + [0]) fails DecodeError.trailing_bytes(file.size)
}

test "a decoder doesn't carry on after a bad row with a good checksum" {
  var writer = FrameWriter(1), encoder = RowEncoder(trench), decoder = Decoder()
  writer.put(header_of(trench))
  decoder.push(writer.take_ready())
  writer.put([1, 2, 3])
  writer.put(encoder.encode(scanned[..4]))
  decoder.push(writer.take_ready())
  for _ in 0..2 { expect decoder.next_row() fails :damaged(24) }
}

test "a mark that's wrong or left out is refused, though its checksum is good" {
  var writer = FrameWriter(2), encoder = RowEncoder(striped)
  writer.put(header_of(striped))
  start = writer.take_ready()
  tag = tag_of(striped) else panic("strips have a tag")
  link = writer.checksum
  writer.put(
    each(
      mark_of(tag + 1, :strip, 0, link),
      mark_of(tag, :strip, 2, link),
      mark_of(tag, :strip, 0, link + 1),
      mark_of(tag, :end, 1, link),
      encoder.encode(scanned[..4]),
      [],
    )
  )
  expect decode(start + writer.take_ready()) fails DecodeError.damaged(start.size)
}

test "max_cells limits the result" {
  file = encode(trench, scanned)
  expect decode(file, max_cells: 12).distances.size == 12
  expect decode(file, max_cells: 11) fails :too_large(11)
}

// Damage to a file stops at a checksum, so only forged frames reach the code behind it.
test "a forged row is refused, or has gaps just where it says" (junk: List<u8>, flips: List<u16>) {
  var writer = FrameWriter(1), encoder = RowEncoder(trench)
  writer.put(header_of(trench))
  writer.put(encoder.encode(scanned[..4]))
  var forged = junk + encoder.encode(scanned[4..8])
  for flip in flips { forged[Int(flip) / 8 % forged.size] ^= u8(1) << (flip % 8) }
  writer.put(forged)
  writer.put([])

  sweep = decode(writer.take_ready()) catch :damaged(_) { return }
  expect sweep.distances.map(d => d == no_return) == sweep.cells.map(cell => cell == :missing)
}

test "a forged header, or a level that's off the ladder, is refused" {
  var writer = FrameWriter(1)
  writer.put([0])
  expect decode(writer.take_ready()) fails :damaged(5)

  var exact = RowEncoder(Settings { ..trench, tolerance: Allowance {} })
  writer = FrameWriter(1)
  writer.put(header_of(trench))
  writer.put(exact.encode([1_000_000, 0, 0, 0]))
  expect decode(writer.take_ready()) fails :damaged(24)
}

test "a failure says what's wrong" {
  expect "{EncodeError.stray_excavation(2)}" == "excavation 2 reaches past the last column"
  expect "{DecodeError.too_large(9)}" == "the sweep has more cells than max_cells, which is 9"
}

test "salvage loses the rest of a strip to a bad row with a good checksum" {
  var writer = FrameWriter(2), encoder = RowEncoder(striped), salvager = Salvager()
  tag = tag_of(striped) else panic("strips have a tag")
  writer.put(header_of(striped))
  for y, row in scanned.chunks(4).list() {
    if y != 1 { writer.put(mark_of(tag, :strip, y, writer.checksum)) }
    bytes = encoder.encode(row)
    writer.put(if y == 0 { bytes + [0, 0] } else { bytes })
  }

  salvager.push(writer.take_ready())
  expect salvager.next() == Salvaged.loss(Loss { first_row: 0, rows: 2 })
  expect salvager.next() is some(:row(2, row))
    and row.distances == decode(encode(trench, scanned)).distances[8..]
}

test "a forged mark with the last row number can't make salvage overflow" {
  settings = Settings { ..trench, excavations: [], strips: Strips { rows: 1, sweep_number: 7 } }
  var writer = FrameWriter(2), encoder = RowEncoder(settings), salvager = Salvager(settings)
  last = Size.largest() - 1
  writer.put(mark_of(tag_of(settings) else panic("strips have a tag"), :strip, last, 0))
  for _ in 0..2 { writer.put(encoder.encode(scanned[..4])) }

  salvager.push(writer.take_ready())
  expect salvager.next() == Salvaged.loss(Loss { first_row: 0, rows: last })
  expect salvager.next() is some(:row(number, _)) and number == last
  expect salvager.finish() is none
}
