# cavescan

A Stet package that codes a laser scanner's sweep in few bytes. It marks the sudden jumps between surfaces, predicts each distance from its own surface, and rounds with a step that grows with range. It holds two rows at a time, besides the list of excavations, and returns each row's bytes at once.

## Using it

    stet add PATH/TO/THIS/FOLDER dig/cavescan

A sweep is a grid of `u32` distances, in any unit. A cell with no return is `cavescan.no_return`, which is 0. A row can have up to 1,048,576 cells, and there can be any number of rows.

```stet
import dig/cavescan { Allowance, Area, Settings }

fn main() {
  // These distances are in millimeters.
  settings = Settings {
    columns: 4,
    tolerance: Allowance { fixed: 2, ppm: 1000 },  // 2 mm, plus 1 mm for each meter
    jump: Allowance { fixed: 50, ppm: 20_000 },  // 5 cm, plus 2%
    excavations: [Area { first_row: 1, first_column: 2, rows: 1, columns: 2 }],
    excavation_tolerance: Allowance { fixed: 0 },
  }

  bytes = cavescan.encode(settings, [9000, 0, 9060, 9100, 9010, 400, 404, 9110])
  sweep = cavescan.decode(bytes)
  Console.print("{sweep.distances}")
  Console.print("{sweep.cells[5].has_jump_left()}")
}
```

That prints `[8995, 0, 9058, 9100, 9016, 398, 404, 9110]` and `true`. `cells` says where the jumps are, so that a mesh needn't stretch from a ledge to the wall.

Choose a `jump` that's more than neighboring cells differ by on one surface, or the file will be larger. Keep it at four times the tolerance or more, since no distance is moved by more than a quarter of it.

Keep the first file of a sweep. If you code its restored distances again, a jump that's near the limit can be lost or gained.

For a sweep that doesn't fit in memory, work a row at a time, as [demo/main.stet](demo/main.stet) does:

| Call | What it does |
|-|-|
| `Encoder(settings)` | Starts a file |
| `encoder.add_row(distances)` | Returns the bytes to write next |
| `encoder.finish()` | Returns the last bytes |
| `Decoder()`, `decoder.push(bytes)` | Takes the file, in chunks of any size |
| `decoder.next_row()` | Returns a row's `distances` and `cells`, or none if no row is ready |
| `decoder.settings()` | Returns the settings, once `next_row` has read them |
| `decoder.finish()` | Fails unless the file was complete. Take the rows first, since it discards any that are left |

Each row has a checksum. If a card is damaged or the power fails, a `Decoder` returns the rows before that point, and then `next_row` or `finish` fails. The rows after it are lost. A small file can stand for a huge sweep, so pass `max_cells` to `decode` if you don't trust it. [FORMAT.md](FORMAT.md) describes the bytes.

## The demo and the benchmark

    stet build demo/main.stet -o tmp/demo && tmp/demo
    stet build bench/main.stet -o tmp/bench && tmp/bench 10000 4000

Both scan a made-up cave, to 2 mm plus 0.5 mm a meter, with a trench at 0.5 mm. The demo's 1,920,000 bytes become 107,433. The benchmark's 40 million cells take 0.66 bits each. On one core of a Xeon server, they're encoded in 1.0 s and decoded in 1.3 s. The process needs about 1 MB, and no more for ten times the rows. No real scan has been tried, and rougher rock will take more bits.

## What's proved

For any settings and any sweep, of `decode(encode(…))` itself, through the real bytes ([proved.stet](proved.stet)):
- Every sweep that fills whole rows, and whose excavations are on the grid, is accepted. It comes back with the same size and settings, however many areas it has.
- Each distance is within the tolerance for its true range. In an excavation, it's within both tolerances.
- A cell comes back with no return exactly if it had none.
- If two returns are a jump apart, neither is moved into the middle half of the gap between them.
- An edge comes back marked exactly if the true distances on its two sides are a jump apart.
- A file that's cut short anywhere is refused.

For working a row at a time ([cavescan.stet](cavescan.stet)):
- If a `Decoder` is given what an `Encoder` returned, in chunks of any size, `next_row` never fails before `finish` is called. It returns the rows in order, each within the tolerances, and with its gaps and jumps as above.
- `finish` then succeeds exactly if the whole file was pushed. After it, the decoder either carries on from the same row, or refuses to return any more.

For predictions ([coder/history.stet](coder/history.stet)):
- Each level is written with a prediction that depends only on neighbors that the cell reaches without crossing a jump or a missing return.

For any input, even a forged file:
- `encode`, `decode`, `add_row`, `next_row` and `Decoder.finish` always end, and `decode` returns no more than `max_cells`.
- Once a decoder has reported damage, it returns no more rows and keeps no more bytes.
- Nothing indexes out of range, overflows or divides by zero.

The proofs are about calls that return, so they don't cover running out of memory. Three things are checked at run time, and would panic: that a sweep has at most 2^56 rows, that a file is under 2^63 bytes, and that a finished sweep had a header. Stet's own claims about varints and CRCs are assumed.

## What's only tested

- That damage is refused, and reported in the right place. It's proved only that the function which reads a frame never accepts one unless its checksum matches. The tests flip each bit of a file and expect the exact failure, change bytes in long frames, and move frames. The checksums have 32 bits, and don't stop a deliberate forgery.
- That a damaged size doesn't make the decoder hold the rest of the file. A row's size has a limit. A header's has none, so the decoder waits until what has come can't be a header, and a forged one can keep it waiting.
- That memory doesn't grow with the rows. The encoder and the decoder run together under one fixed limit, on 100 rows and on a million.
- That many areas don't make a sweep slow. Half a million, of each shape, are coded under a time limit.
- That a row can be read as soon as its bytes are pushed, and that a file can be continued after `finish` has found it cut short, if its rows had been taken.
- That the bytes are those of FORMAT.md, by comparing them with a plain encoder's. The proofs show that the decoder undoes the encoder, and would still pass if both changed.
- That coding a restored sweep again moves no distance.

Size and speed are measured, and a script checks the size of one large sweep.
