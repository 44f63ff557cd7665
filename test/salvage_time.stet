// Salvage's time goes with the bytes, cells and areas, and a range costs far less than the whole.
// Each card here takes a few seconds at most, and would take many minutes in quadratic time.

import cavescan { Area, Encoder, Salvager, Settings, encode, max_columns }
import leb128
import random
import tasks
import ../bench/trial { settings_for }
import ../demo/cave { Scanner }
import ../tests/helpers/cards { count_salvaged_rows }
import ../tests/helpers/scenes { with_strips }

fn main() {
  read_last_rows()
  read_many_strips()
  read_junk()
}

// Panics unless the rows from `first_row` come to `expected`, and in time.
fn expect_rows(
  name: Str,
  card: [u8],
  chunk_size: Size,
  expected: Int,
  supplied: Settings? = none,
  first_row: Size = 0,
) {
  found = tasks.isolated(limits: tasks.Limits { cpu: :total(60s) }, () => {
    var salvager = Salvager(supplied, first_row)
    count_salvaged_rows(edit salvager, card, chunk_size)
  }) catch tasks.StopReport(_) {
    panic("too slow: {name}")
  }

  if found != expected { panic("{name} gave {found} rows, and not {expected}") }
}

fn read_last_rows() {
  (columns, rows) = (4000, 10_000)
  var encoder = Encoder(with_strips(settings_for(columns, u32(rows)), 64))
  var scanner = Scanner(columns, rows), card = List<u8>()
  for y in 0..rows { card.extend(encoder.add_row(scanner.scan_row(y))) }
  card.extend(encoder.finish())

  // The short one is run a few times, so that one pause of the machine can't fail it.
  whole = time_from(card, 0, rows)
  last = List.filled_by(5, _ => time_from(card, rows - 100, 100)).min() else whole
  Console.print("all {rows} rows took {whole}, and the last 100 took {last}")
  if last >= whole / 10 { panic("the last 100 rows took over a tenth of the time") }
}

fn time_from(card: [u8], first_row: Size, rows: Size) -> Duration {
  start = Clock.monotonic()
  expect_rows("the cave", card, 4096, rows, first_row: first_row)
  Clock.monotonic() - start
}

// Looking at every area again for each strip would take many minutes.
fn read_many_strips() {
  rows = 400_000
  excavations = List.filled_by(rows, y => {
    Area { first_row: u32(y / 2), first_column: u32(y % 3), rows: u32(y), columns: 2 }
  })

  settings = with_strips(Settings { ..settings_for(4, 0), excavations }, 1)
  card = encode(settings, List.filled(4 * rows, u32(5000)))
  expect_rows("a strip for each row", card, 16, rows)
  expect_rows("a strip for each row, in one chunk", card, card.size, rows, settings)
  expect_rows("the last of many strips", card, 4096, 1, settings, rows - 1)
}

// The rows are as wide as can be, so any junk that cost the time of a row would show.
fn read_junk() {
  settings = with_strips(settings_for(max_columns, 0), 2)
  file = encode(settings, List.filled(2 * max_columns, cavescan.no_return))
  mark_start = encode(settings, []).size - 26
  mark = file[mark_start..mark_start + 26]

  var rng = random.new(1), false_row = copy mark
  leb128.put(edit false_row, 5_000_000)
  junks: List<(Text, List<u8>)> = [
    ("noise", List.filled_by(100_000, _ => u8(rng.below(256)))),
    ("zeros", [0]),
    ("marks that are cut short", mark[..9]),
    ("marks without rows", mark),
    ("marks before a huge size", false_row),
    ("copies of a strip", file[mark_start..file.size - 26]),
  ]

  for (name, junk) in junks {
    card = concat([junk.repeat(20_000_000 / junk.size), file])
    for chunk_size in [7, card.size] { expect_rows(name, card, chunk_size, 2, settings) }
  }
}
