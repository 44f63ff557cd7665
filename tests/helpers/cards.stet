// Writes sweeps to a card, and salvages or previews them from it. The scripts in test/ share the
// helpers of this folder with the tests, which is why most are in .stet files.

import cavescan {
  DecodeError, Encoder, Loss, Previewer, Row, Salvaged, Salvager, Settings, decode, encode,
}
import ./scenes { Scene }

// Returns each row's bytes, and then the last bytes.
pub fn parts_of(settings: Settings, distances: [u32]) -> List<List<u8>> {
  var encoder = Encoder(settings), parts = List<List<u8>>()
  for row in distances.chunks(settings.columns) { parts.push(encoder.add_row(row)) }
  parts + [encoder.finish()]
}

// The rows as ordinary reading gives them without strips.
pub fn rows_of(settings: Settings, distances: [u32]) -> List<Row> {
  sweep = decode(encode(Settings { ..settings, strips: none }, distances))
  List.filled_by(distances.size / settings.columns, y => {
    (start, end) = (y * settings.columns, (y + 1) * settings.columns)
    Row { distances: sweep.distances[start..end], cells: sweep.cells[start..end] }
  })
}

pub const sector_size = 512

// A chunk size that takes the whole card. The card's own size won't do, since it may be 0.
pub const all_at_once = Size.largest()

// Pushes the bytes a chunk at a time, and passes on each row or loss as soon as it's ready.
fn feed(edit salvager: Salvager, bytes: [u8], chunk_size: Size, use_piece: fn(Salvaged)) {
  for chunk in bytes.chunks(chunk_size) {
    salvager.push(chunk)
    while salvager.next() is some(piece) { use_piece(piece) }
  }
}

// Returns how many rows these bytes give. It keeps none of them, so it suits a sweep of any size.
pub fn count_salvaged_rows(edit salvager: Salvager, bytes: [u8], chunk_size: Size) -> Int {
  var rows = 0
  feed(edit salvager, bytes, chunk_size, piece => { rows += Int(piece is :row(_, _)) })
  rows
}

pub data Report { pieces: List<Salvaged>, row_count: Int? }

pub fn salvage(take salvager: Salvager, card: [u8], chunk_size: Size) -> Report {
  var pieces = List<Salvaged>()
  feed(edit salvager, card, chunk_size, piece => pieces.push(piece))
  Report { pieces, row_count: salvager.finish() }
}

pub type Answer = report(Report) | failure(DecodeError)

// Like `salvage`, but a failure is returned too, so that two runs can be compared.
pub fn answer(take salvager: Salvager, card: [u8], chunk_size: Size) -> Answer {
  Answer.report(salvage(salvager, card, chunk_size)) catch error { Answer.failure(error) }
}

pub fn lost(first_row: Size, rows: Size) -> List<Salvaged> { [:loss(Loss { first_row, rows })] }

// The report for some rows, when just those numbered `given` are found.
pub fn report_of(made: Scene, given: [Int], row_count: Int?, first: Int, end: Int) -> Report {
  rows = rows_of(made.settings, made.distances)
  var pieces = List<Salvaged>()
  for y in first..min(end, row_count else (given.max() else 0) + Int(not given.is_empty())) {
    if given.has(y) {
      pieces.push(:row(y, rows[y]))
    } else if pieces.last() is some(:loss(Loss { first_row, .. })) {
      pieces = pieces[..pieces.size - 1] + lost(first_row, y + 1 - first_row)
    } else {
      pieces.extend(lost(y, 1))
    }
  }

  Report { pieces, row_count }
}

pub data Preview { rows: List<List<u32>>, error: DecodeError? }

pub fn preview(card: [u8], chunk_size: Size) -> Preview {
  var previewer = Previewer(), rows = List<List<u32>>()
  {
    for chunk in card.chunks(chunk_size) {
      previewer.push(chunk)
      while previewer.next_row() is some(row) { rows.push(row) }
    }

    previewer.finish()
  } catch error {
    return Preview { rows, error }
  }

  Preview { rows, error: none }
}
