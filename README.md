# cavescan

A Stet package that codes a laser scanner's sweep in few bytes. It marks the sudden jumps between surfaces, predicts each distance from its own surface, and rounds with a step that grows with range. It holds two rows at a time, besides the list of excavations, and returns each row's bytes at once.

## Using it

    stet add PATH/TO/THIS/FOLDER dig/cavescan

A sweep is a grid of `u32` distances, in any unit. A cell with no return is `cavescan.no_return`, which is 0. A row can have up to 1,048,576 cells, and there can be any number of rows.

```stet
import dig/cavescan { Allowance, Area, Settings }

fn main() {
  // These distances are in millimeters.
  settings = Settings {
    columns: 4,
    tolerance: Allowance { fixed: 2, ppm: 1000 },  // 2 mm, plus 1 mm for each meter
    jump: Allowance { fixed: 50, ppm: 20_000 },  // 5 cm, plus 2%
    excavations: [Area { first_row: 1, first_column: 2, rows: 1, columns: 2 }],
    excavation_tolerance: Allowance { fixed: 0 },
  }

  bytes = cavescan.encode(settings, [9000, 0, 9060, 9100, 9010, 400, 404, 9110])
  sweep = cavescan.decode(bytes)
  Console.print("{sweep.distances}")
  Console.print("{sweep.cells[5].has_jump_left()}")
}
```

That prints `[8995, 0, 9058, 9100, 9016, 398, 404, 9110]` and `true`. `cells` says where the jumps are, so that a mesh needn't stretch from a ledge to the wall.

Choose a `jump` that's more than neighboring cells differ by on one surface, or the file will be larger. Keep it at four times the tolerance or more, since no distance is moved by more than a quarter of it.

Keep the first file of a sweep. If you code its restored distances again, a jump that's near the limit can be lost or gained.

For a sweep that doesn't fit in memory, work a row at a time, as [demo/main.stet](demo/main.stet) does:

| Call | What it does |
|-|-|
| `Encoder(settings)` | Starts a file |
| `encoder.add_row(distances)` | Returns the bytes to write next |
| `encoder.finish()` | Returns the last bytes |
| `Decoder()`, `decoder.push(bytes)` | Takes the file, in chunks of any size |
| `decoder.next_row()` | Returns a row's `distances` and `cells`, or none if no row is ready |
| `decoder.settings()` | Returns the settings, once `next_row` has read them |
| `decoder.finish()` | Fails unless the file was complete. Take the rows first, since it discards any that are left |

Each row has a checksum. If a card is damaged or the power fails, a `Decoder` returns the rows before that point, and then `next_row` or `finish` fails. To get the rows after it, use strips and salvage. A small file can stand for a huge sweep, so pass `max_cells` to `decode` if you don't trust it. [FORMAT.md](FORMAT.md) describes the bytes.

## Saving the rest of a damaged sweep

Without strips, one bad sector loses every later row. With them, it loses only the rest of each strip that it touches. Strips change no distance or jump mark, and `decode` and `Decoder` read such a file just as strictly. A `Salvager` reads what's left of it:

```stet
import dig/cavescan { Allowance, Encoder, Salvager, Settings, Strips }

fn main() {
  settings = Settings {
    columns: 2,
    tolerance: Allowance { fixed: 2 },
    jump: Allowance { fixed: 50 },
    strips: Strips { rows: 2, sweep_number: 1 },  // 64 rows suit a real sweep
  }

  var encoder = Encoder(settings), card = List<u8>()
  for y in 0..4 {
    bytes = encoder.add_row([1000, u32(1000 + 5 * y)])
    if y != 1 { card.extend(bytes) }  // The card loses row 1.
  }

  card.extend(encoder.finish())

  var salvager = Salvager()
  salvager.push(card)
  while salvager.next() is some(piece) {
    match piece {
      :row(number, row) => Console.print("row {number} is {row.distances}")
      :loss(loss) => Console.print("lost {loss.rows} from row {loss.first_row}")
    }
  }

  match salvager.finish() {
    some(rows) => Console.print("the sweep has {rows} rows")
    none => Console.print("the end is lost, and perhaps more rows with it")
  }
}
```

That prints:

    row 0 is [998, 998]
    lost 1 from row 1
    row 2 is [998, 1008]
    row 3 is [998, 1013]
    the sweep has 4 rows

| Call | What it does |
|-|-|
| `Salvager()` | Reads a file from its start, whatever stands in place of its first four bytes, the letters `CAVE`. If the version or the settings after them are damaged, `next` or `finish` fails, with `not_a_sweep` if the letters are wrong too |
| `Salvager(settings)` | Finds the sweep that has exactly these settings, wherever it is, even on a whole card of sweeps. They must have strips |
| `Salvager(first_row: 300, rows: 80)` | Gives only the rows and losses in that range, and decodes no other strips. It can take `settings` too |
| `salvager.push(bytes)` | Takes the bytes, in chunks of any size |
| `salvager.next()` | Returns the next row with its number, or the next run of lost rows, or none if neither is ready |
| `salvager.settings()` | Returns the settings, once they're known |
| `salvager.finish()` | Returns the number of rows, or none if the file's end can't be read. Then no loss was reported after the last row found. Take the rows first, since it discards any that are left |

Salvage can't know what's still to come, so it goes forward only, and stops at the sweep's end. A row comes back if its strip is intact from the strip's start through that row, unless a row of a later strip or the sweep's end was found first. A file without strips is one strip, and no row is given twice.
- An early end costs rows. A copy of the file's last bytes loses every row after it, even if all the strips are intact and in order.
- A later strip that comes early costs rows too. Once a row of it is found, earlier strips are skipped.
- A good copy after the end isn't read, even if it has the rows that were lost.

**If a file is in fragments, give them in the file's order,** which may not be the card's. If you don't know that order, give each fragment to its own `Salvager(settings)`, and order them by the row numbers that you get.

**Give each sweep on a card a new `sweep_number`.** Cards are reused, and salvage treats anything with another number or other settings as damage. But sweeps that share both can't always be told apart. Salvage may then give an old sweep's strip as this one's, or stop at the old one's end.

**Keep an exact copy of the settings off the card,** since they're stored only at the file's start. The order of the excavations counts. Supplied settings that differ in any way give no rows, no loss and an unknown number of rows, just as a blank card does. So if a sweep seems to be gone, check the settings, or try `Salvager()` from the file's start.

## Previewing a sweep at half size

A `Previewer` is used like a `Decoder`, with `push`, `next_row`, `settings` and `finish`, and fails as one does. It gives half the rows and half the columns, each rounded up, and its rows hold only distances.

```stet
import dig/cavescan { Allowance, Previewer, Settings }

fn main() {
  settings = Settings { columns: 4, tolerance: Allowance {}, jump: Allowance { fixed: 50 } }
  var previewer = Previewer()
  previewer.push(cavescan.encode(settings, [1000, 1002, 1010, 5000, 1004, 1006, 1012, 5002]))
  while previewer.next_row() is some(row) { Console.print("{row}") }
  previewer.finish()
}
```

That prints `[1003, 1011]`. Each cell is the mean of the returns in a block of 2 rows and 2 columns. But the mean of a ledge and the wall would be a point in the air, so a block with a jump, like the second here, shows only its nearest surface, even if that's one stray return. [NOTES.md](NOTES.md) has the details. If the sweep has an odd number of rows, the last comes once the file's end has been pushed, so take it before `finish`, which would discard it and still succeed.

## The demo and the benchmark

    stet build demo/main.stet -o tmp/demo && tmp/demo
    stet build bench/main.stet -o tmp/bench && tmp/bench 10000 4000

Both scan a made-up cave, to 2 mm plus 0.5 mm a meter, with a trench at 0.5 mm. The demo's 1,920,000 bytes become 107,433, or 2.9% more with strips of 64 rows. It then loses a sector, and salvages 349 of its 400 rows. The benchmark's 40 million cells take 0.66 bits each. On one core of a Xeon server, they're encoded in 1.0 s and decoded in 1.3 s. The process needs about 1 MB, and no more for ten times the rows. With 10,000 rows of 4,000 cells in strips of 64, salvage takes 1.3 s for them all and 0.02 s for the last 100. A preview takes about half as long again as decoding. No real scan has been tried, and rougher rock will take more bits.

## What's proved

For any sweep that's given to `encode` and read back by `decode`, with any settings ([proved.stet](proved.stet)):
- Every sweep that fills whole rows, and whose excavations are on the grid, is accepted. It comes back with the same size and settings, however many areas it has.
- Each distance is within the tolerance for its true range. In an excavation, it's within both tolerances.
- A cell comes back with no return exactly if it had none.
- If two returns are a jump apart, neither is moved into the middle half of the gap between them.
- A jump is marked between two neighboring cells exactly if their true distances are a jump apart.
- Strips change no restored distance or jump mark.
- A file that's cut short anywhere is refused.

For working a row at a time ([cavescan.stet](cavescan.stet)):
- If a `Decoder` is given what an `Encoder` returned, in chunks of any size, `next_row` never fails before `finish` is called. It returns the rows in order, each within the tolerances, and with its gaps and jumps as above.
- `finish` then succeeds exactly if the whole file was pushed. After it, the decoder either carries on from the same row, or refuses to return any more.

For salvage ([salvage.stet](salvage.stet)):
- Whatever the bytes are, rows and losses come in order from the first row that was asked for. They skip no row number, repeat none, and stay in the range.
- Two losses never come one after the other, and a loss is only reported once a later row or the file's end has been found.
- Each row that it gives is exactly what ordinary reading gives for that number, so long as it has the sweep's own settings and has picked out the right bytes for each row. That it gets those right, and gives every row that could be saved, is only tested.
- If it can read the settings from a first chunk that begins with `CAVE`, any other four bytes there give the same answers. If it can't, other letters give no settings, row or loss either. That this holds when the settings come in several chunks is only tested.
- Whatever size a row claims, the search for rows ([coder/finder.stet](coder/finder.stet)) has less than one largest row unread whenever it waits for more. That's 28 bytes for each column, plus 22. That salvage lets go of the bytes it has read is only tested.

For a preview ([preview.stet](preview.stet)), if it's given what an `Encoder` returned, in chunks of any size:
- `next_row` never fails before `finish` is called. It returns a row of half the width for each two rows, in order, and all of them once the whole file has been pushed. `finish` succeeds exactly if it has been.
- A cell has no return exactly if no cell of its block has one.
- A block with no jump marked inside it shows the mean of its restored returns, with halves up, unless its only returns are two opposite corners.
- No block shows a point in the air. It shows one of its restored returns, or a distance between two of them that weren't a jump apart when scanned.
- What a block shows is never in the middle half of a jump that's marked inside it. Nor is it in the middle half of a jump between two opposite corners, if they're its only returns.

For predictions ([coder/history.stet](coder/history.stet)):
- Each distance is predicted only from neighbors that its cell reaches without crossing a jump or a missing return.

For any input, even a forged file:
- `encode`, `decode`, `add_row`, `next_row`, `Decoder.finish`, `Salvager.next`, `Salvager.finish`, `Previewer.next_row` and `Previewer.finish` always end, and `decode` returns no more than `max_cells`.
- Once `Decoder.next_row` has failed, it fails on every later call. That it does so after `finish` has reported damage is only tested.
- A decoder that has stopped for damage keeps none of the bytes that are pushed later.
- Nothing indexes out of range, overflows or divides by zero.

The proofs are about calls that return, so they don't cover running out of memory. Three things are checked at run time, and would panic: that a sweep has at most 2^56 rows, that a file is under 2^63 bytes, and that a sweep with a row or an end had a header. Stet's own claims about varints and CRCs are assumed.

## What's only tested

- That damage is refused, and reported in the right place. It's proved only that the function which reads a frame never accepts one unless its checksum matches. The tests flip each bit of a file and expect the exact failure, change bytes in long frames, and move frames. The checksums have 32 bits, and don't stop a deliberate forgery.
- That salvage reads the settings correctly, gives every row whose strip is intact through it unless a later row or the end came first, and takes none from a sweep with another number or other settings. Also that the row numbers, and the count from `finish`, are the true ones. The tests damage random sweeps in several places, with junk and an older sweep's bytes, and read them in random chunks and ranges. Others put a sweep's strips and its end in random orders, with repeats. This rests on the same checksums, and on a 64-bit tag for the settings.
- That salvage fails as `not_a_sweep` if the letters are wrong and the settings can't be read, that it guesses no version, and that ordinary reading and the preview refuse wrong letters.
- That salvage's memory is the same for a million rows or 200 MB of damage, even after a false size, and that many strips, many areas and six kinds of junk don't make it slow. It holds a copy of the chunk that it's working on. Unless the settings are supplied, it waits for a header as a decoder does, even after wrong letters.
- That a preview shows the mean of the nearest surface in a block with a jump, and averages two corners that can't be a jump apart. The tests compare it with a plain version, on random sweeps that are stored exactly and on every block that can be made from nine chosen distances.
- That a preview's rows are ready as early as they can be, that a bad file fails as in ordinary reading after those rows, and that its memory is the same for a million rows.
- That a damaged size doesn't make the decoder hold the rest of the file. A row's size has a limit. A header's has none, so the decoder waits until what has come can't be a header, and a forged one can keep it waiting.
- That memory doesn't grow with the rows. The encoder and the decoder run together under one fixed limit, on 100 rows and on a million.
- That many areas don't make a sweep slow. Half a million, of each shape, are coded under a time limit.
- That a row can be read as soon as its bytes are pushed, and that a file can be continued after `finish` has found it cut short, if its rows had been taken.
- That the bytes are those of FORMAT.md, by comparing them with a plain encoder's. The proofs show that the decoder undoes the encoder, and would still pass if both changed.
- That coding a restored sweep again moves no distance.

Size and speed are measured, and a script checks the size of one large sweep. The demo's test checks that strips add at most 5%, and a script that the last 100 of 10,000 rows take under a tenth of the time.
