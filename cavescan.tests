// Ordinary use of the encoder and the decoder. Damage, salvage and the preview are in tests/.

import codec
import ./tests/helpers/layout { frame_offsets }
import ./tests/helpers/samples { ledge, pillar, trench, trench_in_strips }

test "a sweep comes back as its rows, with strips or without" {
  sweep = decode(each(trench, trench_in_strips).file())
  expect sweep.distances == trench.restored.flat_map(row => row.distances)
  expect sweep.cells == trench.restored.flat_map(row => row.cells)
}

test "an empty sweep keeps its settings" {
  expect decode(encode(trench.settings, []))
    == Sweep { settings: trench.settings, distances: [], cells: [] }
}

test "strips take version 2, and come back with the settings" {
  expect trench.file()[4] == 1 and trench_in_strips.file()[4] == 2
  expect decode(trench_in_strips.file()).settings == trench_in_strips.settings
}

test "without strips, the file is as version 1 has always been" {
  file = ledge.without_strips().file()
  expect file.size == 130
  expect codec.hex(file)
    == "43415645010b0202000000320004000301ad9a056d087f9c4d0e233e1c012dc395"
      + "da0800481c008ca22100b7239cf30800001000f007040035cc47f70845475916d1"
      + "cdfc000005141308c2c20b068eb7d62c991477b00842c3a900852a2100a1dd8b01"
      + "08243890007aa71c0004c9f4e608dc461106161f9300c5f07f1500791e14a4"
}

test "each row can be read as soon as it's written" {
  settings = each(trench, trench_in_strips).settings
  var encoder = Encoder(settings), decoder = Decoder(), restored = List<u32>()
  expect decoder.settings() is none
  for row in trench.scanned.chunks(4) {
    decoder.push(encoder.add_row(row))
    restored.extend((decoder.next_row() else panic("the row isn't there")).distances)
    expect decoder.next_row() is none
    expect decoder.finish() fails :truncated
  }

  decoder.push(encoder.finish())
  expect decoder.finish() succeeds
  expect restored == decode(trench.file()).distances
}

test "a row of the wrong size is refused, and changes nothing" {
  var encoder = Encoder(trench.settings)
  expect encoder.add_row([1, 2, 3, 4, 5]) fails :wrong_row_size(5)
  expect encoder.add_row(trench.scanned[..4]) + encoder.finish()
    == encode(trench.settings, trench.scanned[..4])
  expect encode(trench.settings, trench.scanned[..7]) fails :wrong_row_size(3)
}

test "an excavation that's off the grid is refused" {
  expect encode(Settings { ..trench.settings, columns: 3 }, []) fails :stray_excavation(0)
}

test "a file that's cut short anywhere is refused, and can be continued" {
  file = each(trench, trench_in_strips).file()
  for size in 0..file.size {
    expect decode(file[..size]) fails :truncated

    var decoder = Decoder()
    decoder.push(file[..size])
    expect decoder.finish() fails :truncated
    decoder.push(file[size..])
    expect decoder.finish() succeeds
  }
}

test "once finish has discarded a row, the rest aren't passed off as the sweep" {
  file = trench.file()

  // This is a file that's cut inside its last row, or else a whole one.
  size = each(file.size - 10, file.size)
  var decoder = Decoder()
  decoder.push(file[..size])
  decoder.finish() catch :truncated {}
  decoder.push(file[size..])
  expect decoder.next_row() fails :rows_discarded
  expect decoder.finish() succeeds
}

type Call = push(u8) | next_row | finish

test "in any order of calls, rows come in turn until finish discards one" (calls: List<Call>) {
  file = trench.file()
  restored = decode(file).distances
  row_ends = copy frame_offsets(file)[2..]
  var decoder = Decoder(), pushed = 0, taken = 0, has_discarded = false
  for call in calls {
    is_row_ready = row_ends.count(end => end <= pushed) > taken
    match call {
      :push(size) => {
        chunk = file[pushed..].first_items(size % 40)
        decoder.push(chunk)
        pushed += chunk.size
      }
      :next_row if has_discarded => expect decoder.next_row() fails :rows_discarded
      :next_row if is_row_ready => {
        expect decoder.next_row() is some(row) and row.distances == restored[4 * taken..][..4]
        taken += 1
      }
      :next_row => expect decoder.next_row() is none
      :finish => {
        if pushed < file.size {
          expect decoder.finish() fails :truncated
        } else {
          expect decoder.finish() succeeds
        }

        if is_row_ready { has_discarded = true }
      }
    }
  }
}

test "bytes after the end are refused" {
  file = each(trench, trench_in_strips).file()
  expect decode(file + [0]) fails DecodeError.trailing_bytes(file.size)
}

test "a byte that's pushed after finish has succeeded is refused" {
  var decoder = Decoder()
  decoder.push(pillar.file())
  for _ in 0..6 { expect decoder.next_row() is not none }
  expect decoder.finish() succeeds

  decoder.push([0])
  expect decoder.finish() fails :trailing_bytes(201)
  expect decoder.next_row() fails :trailing_bytes(201)
}

test "max_cells limits the result" {
  file = trench.file()
  expect decode(file, max_cells: 12).distances.size == 12
  expect decode(file, max_cells: 11) fails :too_large(11)
}

test "a failure says what's wrong" {
  expect "{EncodeError.stray_excavation(2)}" == "excavation 2 reaches past the last column"
  expect "{DecodeError.too_large(9)}" == "the sweep has more cells than max_cells, which is 9"
  expect "{DecodeError.not_a_sweep}" == "this isn't a coded sweep"
  expect "{DecodeError.damaged(110)}"
    == "the sweep is damaged, in the frame that starts at byte 110"
  expect "{DecodeError.truncated}" == "the sweep is cut short"
  expect "{DecodeError.trailing_bytes(201)}" == "there's more data after the sweep, at byte 201"
  expect "{DecodeError.rows_discarded}" == "finish has discarded rows that next_row hadn't taken"
}
