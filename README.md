# cavescan

This Stet package codes a laser scanner's sweep of a cave in few bytes, so that it can be carried out on a small memory card. You choose how much error to allow, which can be more far away and less in an excavation. The package never invents a point between a ledge and the wall behind it. It can also salvage a damaged file, and preview a sweep at half size.

## Coding a sweep and reading it back

Add the package to your project:

    stet add PATH/TO/THIS/FOLDER dig/cavescan

A sweep is a grid of `u32` distances, in any unit. A cell where no light returned holds `cavescan.no_return`, which is 0. A row can have up to 1,048,576 cells, and there can be any number of rows.

```stet
import dig/cavescan { Allowance, Area, Settings }

fn main() {
  // These distances are in millimeters.
  settings = Settings {
    columns: 4,
    tolerance: Allowance { fixed: 2, ppm: 1000 },  // 2 mm, plus 1 mm for each meter
    jump: Allowance { fixed: 50, ppm: 20_000 },  // 5 cm, plus 2%
    excavations: [Area { first_row: 1, first_column: 2, rows: 1, columns: 2 }],
    excavation_tolerance: Allowance { fixed: 0 },
  }

  bytes = cavescan.encode(settings, [9000, 0, 9060, 9100, 9010, 400, 404, 9110])
  sweep = cavescan.decode(bytes)
  Console.print("{sweep.distances}")
  Console.print("{sweep.cells[5].has_jump_left()}")
}
```

That prints:

    [8995, 0, 9058, 9100, 9016, 398, 404, 9110]
    true

- `tolerance` is how far a distance may be moved. It's a fixed amount plus parts per million of the true distance.
- `jump` says when two cells that share an edge are on different surfaces. It's measured at the farther of them, and `sweep.cells` says where the jumps are. Make it more than neighbors differ by on one surface, or the file will be larger. Make it at least four times the tolerance too, since no distance is moved by more than a quarter of it.
- `excavations` are rectangles of cells where `excavation_tolerance` has to be met as well. By default, they're stored exactly.

**Keep the first file of a sweep.** If you code its restored distances again, a jump that's near the limit can be lost or gained.

**Pass `max_cells` to `decode` if you don't trust a file,** since a small file can stand for a huge sweep.

### Working a row at a time

If a sweep doesn't fit in memory, use these calls, as [demo/main.stet](demo/main.stet) does. You needn't know the number of rows beforehand.

| Call | What it does |
|-|-|
| `Encoder(settings)` | Starts a file. |
| `encoder.add_row(distances)` | Returns the bytes to write next, which hold the whole row. |
| `encoder.finish()` | Returns the last bytes. |
| `Decoder()`, `decoder.push(bytes)` | Takes the file, in chunks of any size. |
| `decoder.next_row()` | Returns a row's `distances` and `cells`, or none if no row is ready. |
| `decoder.settings()` | Returns the settings, once `next_row` has read them. |
| `decoder.finish()` | Fails unless the file was complete. |

If a card is damaged or the power fails, a `Decoder` returns the rows before that point, and then `next_row` or `finish` fails. **Take the rows before you call `finish`** on any reader, since it discards those that are left.

## Salvaging a damaged sweep

One bad sector loses every later row, unless the sweep was written in strips. Then it loses only the rest of each strip that it touches. A `Decoder` reads a good file with strips as usual, and refuses a damaged one. A `Salvager` reads what's left of it:

```stet
import dig/cavescan { Allowance, Encoder, Salvager, Settings, Strips }

fn main() {
  settings = Settings {
    columns: 2,
    tolerance: Allowance { fixed: 2 },
    jump: Allowance { fixed: 50 },
    strips: Strips {
      rows: 2,  // Strips of 64 rows suit a real sweep.
      sweep_number: 1,  // Each sweep needs a new number, or salvage may mix two sweeps.
    },
  }

  var encoder = Encoder(settings), card = List<u8>()
  for y in 0..4 {
    bytes = encoder.add_row([1000, u32(1000 + 5 * y)])
    if y != 1 { card.extend(bytes) }  // The card loses row 1.
  }

  card.extend(encoder.finish())

  var salvager = Salvager()
  salvager.push(card)
  while salvager.next() is some(piece) {
    match piece {
      :row(number, row) => Console.print("row {number} is {row.distances}")
      :loss(loss) => Console.print("lost {loss.rows} from row {loss.first_row}")
    }
  }

  match salvager.finish() {
    some(rows) => Console.print("the sweep has {rows} rows")
    none => Console.print("the end is lost, and perhaps more rows with it")
  }
}
```

That prints:

    row 0 is [998, 998]
    lost 1 from row 1
    row 2 is [998, 1008]
    row 3 is [998, 1013]
    the sweep has 4 rows

A file without strips counts as one strip. If a file's end can't be read, no loss is reported after the last row found. There are three ways to make a salvager:

- `Salvager()` reads a file from its start, even if its first four bytes, the letters `CAVE`, are spoiled. It fails if the version or the settings after them are damaged, with `not_a_sweep` if the letters are wrong too.
- `Salvager(settings)` finds the sweep that has those settings anywhere in the bytes, even on a whole card of sweeps. The settings must have strips.
- `Salvager(first_row: 300, rows: 80)` gives only the rows and losses in that range, and decodes no other strips. It can take `settings` too.

**Give each sweep on a card a new `sweep_number`.** Salvage treats anything with another number or other settings as damage. But if an old sweep on a reused card shares both, salvage may give its rows as this one's, or stop at its end.

**Keep an exact copy of the settings off the card,** since they're stored only at the file's start. Settings that differ in any way, even in the order of the excavations, give no rows, no loss and an unknown number of rows, as a blank card does. So if a sweep seems to be gone, check the settings, or try `Salvager()`.

**Give a file's fragments in the file's order,** which may not be the card's. Salvage goes forward only, so it skips a strip that comes after a row of a later one. It also stops at the first end that it finds, even if that's a stray copy and good rows follow. If you don't know the order, give each fragment to its own `Salvager(settings)`, and order them by their row numbers.

## Previewing a sweep at half size

A `Previewer` is used like a `Decoder`, and fails as one does. It gives half the rows and half the columns, each rounded up, and its rows hold only distances.

```stet
import dig/cavescan { Allowance, Previewer, Settings }

fn main() {
  settings = Settings { columns: 4, tolerance: Allowance {}, jump: Allowance { fixed: 50 } }
  var previewer = Previewer()
  previewer.push(cavescan.encode(settings, [1000, 1002, 1010, 5000, 1004, 1006, 1012, 5002]))
  while previewer.next_row() is some(row) { Console.print("{row}") }
  previewer.finish()
}
```

That prints:

    [1003, 1011]

Each cell is the mean of the returns in a block of 2 rows and 2 columns. But the mean of a ledge and the wall would be a point in the air. So a block with a jump, like the second here, shows only its nearest surface, even if that's one stray return.

**Call `next_row` again after you push the file's end.** If the sweep has an odd number of rows, the last comes only then, and `finish` would discard it and still succeed.

## Size and speed

    stet build demo/main.stet -o tmp/demo && tmp/demo
    stet build bench/main.stet -o tmp/bench && tmp/bench 10000 4000

Both programs scan a made-up cave, to 2 mm plus 0.5 mm a meter. The demo's 1,920,000 bytes become 107,433, or 2.9% more with strips of 64 rows. The benchmark's 40 million cells take 0.66 bits each. One core of a Xeon server encodes them in 1.0 s and decodes them in 1.3 s, in about 1 MB of memory. No real scan has been tried, and rougher rock will take more bits.

## What's proved

**For any sweep that's coded and read back** ([proved.stet](proved.stet), [coder/history.stet](coder/history.stet)):
- It's accepted if it fills whole rows and no excavation passes the last column, and it keeps its size and settings.
- Each distance is within the tolerance for its true range, and within both tolerances in an excavation.
- A cell comes back with no return exactly if it had none.
- A jump is marked between two neighbors exactly if their true distances are a jump apart. Neither is moved into the middle half of the gap.
- No distance is predicted from across a jump or a missing return.
- Strips change no restored distance or jump mark.
- A file that's cut short anywhere is refused.

**For a decoder that's given an encoder's bytes, in any chunks** ([cavescan.stet](cavescan.stet)):
- Until `finish` is called, `next_row` never fails. It returns the rows in order, with distances, gaps and jumps as above.
- `finish` succeeds exactly if the whole file was pushed. The decoder then either carries on from the same row, or returns no more.

**For a previewer that's given the same** ([preview.stet](preview.stet)):
- Until `finish` is called, `next_row` never fails. It returns a row of half the width for each two rows, in order. It returns them all once the whole file has been pushed, and `finish` succeeds exactly if it has been.
- A cell has no return exactly if no cell of its block has one.
- A block with no jump shows the mean of its restored returns, with halves rounded up, unless they're just two opposite corners.
- Every block with a return shows one of its restored returns, or a distance between two that weren't a jump apart. That's never in the middle half of a jump within the block, whether it's at an edge or between two corners that are its only returns.

**For salvage, whatever the bytes are** ([salvage.stet](salvage.stet), [coder/finder.stet](coder/finder.stet)):
- Rows and losses come in order from the first row that was asked for. They skip no number, repeat none, and stay in the range.
- Neighboring losses are one run, which is reported only once a later row or the file's end has been found.
- If salvage has the sweep's own settings and has picked out the right bytes for each row, it gives just the rows that ordinary reading would.
- If the settings can be read from a first chunk that begins with `CAVE`, any other four bytes there give the same answers. If they can't, other letters don't make that chunk give settings, a row or a loss.
- Whatever size a row claims, the search never waits with more unread than the largest row can take.

**For any input, even a forged file:**
- Nothing indexes out of range, overflows or divides by zero.
- `encode`, `decode`, `add_row` and each reader's `next_row`, `next` and `finish` always end. `decode` returns no more than `max_cells`.
- The function that reads each frame of the file never accepts one unless its checksum matches.
- Once `Decoder.next_row` has failed, it fails on every later call. A decoder that has stopped for damage keeps no bytes that are pushed later.

The proofs don't cover running out of memory, and they assume Stet's own claims about varints and CRCs. Three things are checked at run time, and would panic: a sweep has at most 2^56 rows, a file is under 2^63 bytes, and a sweep with a row or an end had a header.

## What's only tested

**Coding and reading:**
- The bytes are those that [FORMAT.md](FORMAT.md) describes.
- A damaged file is refused, and the failure says where. If `finish` finds the damage, later calls fail too. This rests on checksums of 32 bits, which don't stop a deliberate forgery.
- A row can be read as soon as its bytes are pushed. A file that was cut short can be continued after `finish`, if its rows had been taken.
- Coding a restored sweep again moves no distance.

**The preview:**
- A block with a jump shows the mean of its nearest surface, and two lone corners are averaged if they can't be a jump apart.
- Rows are ready as early as they can be, and a bad file fails as in ordinary reading after those rows.

**Salvage:**
- It reads the settings correctly, and picks out the right bytes for each row, with none from a sweep that has another number or other settings. Its row numbers and its count of rows are the true ones.
- It gives every row whose strip is intact up to and including it, unless a row of a later strip or the end came first.
- The first four bytes change no answer when the settings come in several chunks. The other readers refuse wrong letters.
- It fails as described above if the settings can't be read, and never guesses the version.

**Memory, time and size:**
- The encoder and all three readers fit in the same memory for a million rows as for a hundred.
- Salvage lets go of the bytes that it has read, so 200 MB of damage takes no more memory. It holds a copy of the chunk that it's working on.
- A damaged size doesn't make a reader hold the rest of the file. The exception is a header that goes on looking like excavations, since there can be any number of those.
- Half a million excavations don't make coding slow, and many strips or a card full of junk don't make salvage slow. With strips of 64 rows, salvaging the last 100 of 10,000 rows takes under a tenth of the time that all do.
- Strips of 64 rows add at most 5% to the demo's file, and a large made-up sweep takes at most a bit for each cell.

[NOTES.md](NOTES.md) has the rules that must always hold, and the finer points that this page leaves out.
