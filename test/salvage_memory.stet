// Salvage needs no more memory for a million rows, or 200 MB of damage, than for a short sweep.

import cavescan { Allowance, Encoder, Loss, Row, Salvaged, Salvager, Settings, Strips }
import leb128
import random
import tasks
import ../bench/trial { settings_for }

const limits = tasks.Limits { memory: 192 << 10 }

fn main() {
  read_junk()
  read_false_size(1 << 40, 200_000_000)
}

fn read_junk() {
  for (rows, junk_sectors) in [(100, 1), (1_000_000, 1), (100, 400_000)] {
    for height in [some(1), 64, none] {
      given = tasks.isolated(limits: limits, () => stream(rows, junk_sectors, height))

      // The junk is in row 10, and costs the rest of its strip.
      expected = if height is some(strip) { rows - (strip - 10 % strip) } else { 10 }
      if given != expected {
        panic("{given} of {rows} rows came back, and not {expected}")
      }
    }
  }
}

// Returns how many rows came back.
fn stream(rows: Int, junk_sectors: Int, height: Int?) -> Int {
  strips = height.map(strip => Strips { rows: strip, sweep_number: 1 })
  var encoder = Encoder(Settings { ..settings_for(12, u32(rows)), strips }), salvager = Salvager()
  var rng = random.new(1), given = 0
  junk = List.filled_by(512, _ => u8(rng.below(256)))
  for y in 0..rows {
    bytes = encoder.add_row(List.filled_by(12, _ => u32(5000 + rng.below(1000))))
    given += feed(edit salvager, bytes[..bytes.size - 5])
    if y == 10 {
      for _ in 0..junk_sectors { given += feed(edit salvager, junk) }
    }

    given += feed(edit salvager, bytes[bytes.size - 5..])
  }

  // Nor is anything kept that comes after the end.
  given += feed(edit salvager, encoder.finish())
  for _ in 0..junk_sectors { given += feed(edit salvager, junk) }
  given
}

fn feed(edit salvager: Salvager, bytes: [u8]) -> Int {
  salvager.push(bytes)
  var rows = 0
  while salvager.next() is some(piece) { rows += Int(piece is :row(_, _)) }
  rows
}

// Row 3 of six is replaced by a size, and then by zeros.
fn read_false_size(size: u64, zeros: Size) {
  settings = Settings {
    columns: 1,
    tolerance: Allowance {},
    jump: Allowance { fixed: 50 },
    strips: Strips { rows: 2, sweep_number: 1 },
  }

  var encoder = Encoder(settings), card = List<u8>(), expected = List<Salvaged>()
  for y in 0..6 {
    row = Row { distances: [u32(1000 + y)], cells: [:continuous] }
    bytes = encoder.add_row(row.distances)
    if y == 3 {
      leb128.put(edit card, size)
      card.grow_by(zeros, 0)
      expected.push(:loss(Loss { first_row: y, rows: 1 }))
    } else {
      card.extend(bytes)
      expected.push(:row(y, row))
    }
  }

  card.extend(encoder.finish())
  (pieces, row_count) = tasks.isolated(limits: limits, () => salvage_by_sectors(card)) catch error {
    panic("a size of {size} stopped salvage: {error}")
  }

  if pieces != expected or row_count != 6 { panic("a size of {size} didn't cost just its own row") }
}

fn salvage_by_sectors(card: [u8]) -> (List<Salvaged>, Size?) {
  var salvager = Salvager(), pieces = List<Salvaged>()
  for sector in card.chunks(512) {
    salvager.push(sector)
    while salvager.next() is some(piece) { pieces.push(piece) }
  }

  (pieces, salvager.finish())
}
