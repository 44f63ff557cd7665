// Salvage needs no more memory for a million rows, or 200 MB of damage, than for a short sweep.

import cavescan { Encoder, Salvager, Settings, Strips }
import leb128
import random
import ../bench/trial { settings_for }
import ../tests/helpers/cards { Report, count_salvaged_rows, lost, salvage, sector_size }
import ../tests/helpers/limits { little_memory, run_within }
import ../tests/helpers/samples { pillar }

fn main() {
  read_junk()
  read_false_size(1 << 40, 200_000_000)
}

fn read_junk() {
  for (rows, junk_sectors) in [(100, 1), (1_000_000, 1), (100, 400_000)] {
    for height in [some(1), 64, none] {
      given = run_within(little_memory, () => stream(rows, junk_sectors, height))

      // The junk is in row 10, and costs the rest of its strip.
      expected = if height is some(strip) { rows - (strip - 10 % strip) } else { 10 }
      if given != expected {
        panic("{given} of {rows} rows came back, and not {expected}")
      }
    }
  }
}

// Returns how many rows came back.
fn stream(rows: Int, junk_sectors: Int, height: Int?) -> Int {
  strips = height.map(strip => Strips { rows: strip, sweep_number: 1 })
  var encoder = Encoder(Settings { ..settings_for(12, u32(rows)), strips }), salvager = Salvager()
  var rng = random.new(1), given = 0
  junk = List.filled_by(sector_size, _ => u8(rng.below(256)))
  for y in 0..rows {
    bytes = encoder.add_row(List.filled_by(12, _ => u32(5000 + rng.below(1000))))
    given += count_salvaged_rows(edit salvager, bytes[..bytes.size - 5], sector_size)
    if y == 10 {
      for _ in 0..junk_sectors {
        given += count_salvaged_rows(edit salvager, junk, sector_size)
      }
    }

    given += count_salvaged_rows(edit salvager, bytes[bytes.size - 5..], sector_size)
  }

  // Nor is anything kept that comes after the end.
  given += count_salvaged_rows(edit salvager, encoder.finish(), sector_size)
  for _ in 0..junk_sectors {
    given += count_salvaged_rows(edit salvager, junk, sector_size)
  }

  given
}

// The pillar's row 3 is replaced by a size, and then by zeros.
fn read_false_size(size: u64, zeros: Size) {
  parts = pillar.parts()
  var card = parts[..3].flatten()
  leb128.put(edit card, size)
  card.grow_by(zeros, 0)
  card.extend(parts[4..].flatten())

  report = run_within(little_memory, () => salvage(Salvager(), card, sector_size)) catch error {
    panic("a size of {size} stopped salvage: {error}")
  }

  expected = Report { pieces: pillar.rows(0, 2) + lost(3, 1) + pillar.rows(4, 5), row_count: 6 }
  if report != expected { panic("a size of {size} didn't cost just its own row") }
}
