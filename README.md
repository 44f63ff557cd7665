# cavescan

A Stet package that codes a laser scanner's sweep in few bytes. It marks the sudden jumps between surfaces, predicts each distance from its own surface, and rounds with a step that grows with range. It holds two rows at a time, and returns each row's bytes at once.

## Using it

    stet add PATH/TO/THIS/FOLDER dig/cavescan

A sweep is a grid of `u32` distances, in any unit. A cell with no return is `cavescan.no_return`, which is 0. A row can have up to 1,048,576 cells, and there can be any number of rows.

```stet
import dig/cavescan { Allowance, Area, Settings }

fn main() {
  // These distances are in millimeters.
  settings = Settings {
    columns: 4,
    tolerance: Allowance { fixed: 2, ppm: 1000 },  // 2 mm, plus 1 mm for each meter
    jump: Allowance { fixed: 50, ppm: 20_000 },  // 5 cm, plus 2%
    excavations: [Area { first_row: 1, first_column: 2, rows: 1, columns: 2 }],
    excavation_tolerance: Allowance { fixed: 0 },
  }

  bytes = cavescan.encode(settings, [9000, 0, 9060, 9100, 9010, 400, 404, 9110])
  sweep = cavescan.decode(bytes)
  Console.print("{sweep.distances}")
  Console.print("{sweep.cells[5].has_jump_left()}")
}
```

That prints `[8995, 0, 9058, 9100, 9016, 398, 404, 9110]` and `true`. `cells` says where the jumps are, so that a mesh needn't stretch from a ledge to the wall.

Choose a `jump` that's more than neighboring cells differ by on one surface, or the file will be larger. Keep it at four times the tolerance or more, since no distance is moved by more than a quarter of it.

For a sweep that doesn't fit in memory, work a row at a time, as [demo/main.stet](demo/main.stet) does:

| Call | What it does |
|-|-|
| `Encoder(settings)` | Starts a file |
| `encoder.add_row(distances)` | Returns the bytes to write next |
| `encoder.finish()` | Returns the last bytes |
| `Decoder()`, `decoder.push(bytes)` | Takes the file, in chunks of any size |
| `decoder.next_row()` | Returns a row's `distances` and `cells`, or none if no row is ready |
| `decoder.settings()` | Returns the settings, once `next_row` has read them |
| `decoder.finish()` | Fails unless the file was complete |

Each row has a checksum. If a card is damaged or the power fails, a `Decoder` returns the rows before that point, and then `next_row` or `finish` fails. The rows after it are lost. A small file can stand for a huge sweep, so pass `max_cells` to `decode` if you don't trust it. [FORMAT.md](FORMAT.md) describes the bytes.

## The demo and the benchmark

    stet build demo/main.stet -o tmp/demo && tmp/demo
    stet build bench/main.stet -o tmp/bench && tmp/bench 10000 4000

Both scan a made-up cave, to 2 mm plus 0.5 mm a meter, with a trench at 0.5 mm. The demo's 1,920,000 bytes become 107,433. The benchmark's 40 million cells take 0.66 bits each. On one core of a Xeon server, they're encoded in 1.0 s and decoded in 1.3 s. The process needs about 1 MB, and no more for ten times the rows. No real scan has been tried, and rougher rock will take more bits.

## What's proved

For all settings, and any row that's rounded to levels and restored ([proved.stet](proved.stet)):
- Each distance is within the tolerance for its true range. In an excavation, it's within both tolerances.
- A cell comes back with no return exactly if it had none.
- If two returns are a jump apart, neither is moved into the middle half of the gap between them.

About jumps:
- An edge is marked exactly if the true distances on its two sides are a jump apart.
- A prediction depends only on neighbors that the cell reaches without crossing a marked jump or a missing return.

No input makes the package index out of range, overflow or divide by zero. Three things are checked at run time instead: that a sweep has at most 2^56 rows, that a file is under 2^63 bytes, and that a finished sweep had a header.

## What's only tested

- That the encoder and the decoder give those proved parts the right rows and neighbors, and that levels, gaps, jumps and settings come back from the bytes unchanged. All the rules are tested from end to end on generated sweeps, and the bytes are compared with those of a plain encoder that follows FORMAT.md.
- That damage is refused. The tests flip each bit of a file, cut it at each byte, and move its frames. The checksums have 32 bits, and don't stop a deliberate forgery.
- That the decoder always finishes.

Size, speed and memory are measured, and a script checks the size of one large sweep.
