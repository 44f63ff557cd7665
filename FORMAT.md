# The file format

Division rounds down. A varint is unsigned LEB128, and other numbers are little-endian.

A sweep without strips is in version 1, which is described first. The last section says what version 2 changes.

## Frames
A file is `CAVE`, the byte 1, a header frame, a frame for each row, and an empty frame.

A frame is its payload's size as a varint, the payload, and four bytes of CRC-32C. The CRC is of the sizes and payloads of this frame and all the earlier ones.

The header is a list of varints: the columns; `fixed` and `ppm` for the tolerance, the excavation tolerance and the jump; and `first_row`, `first_column`, `rows` and `columns` for each excavation.

## Levels
An allowance at distance d is `fixed + d * ppm / 1000000`.

A ladder cuts the distances from 1 to 2^32 - 1 into bands, and each band into steps. For a band that begins at d, the radius r is the least of the tolerance at d, a quarter of the jump at d and, on the excavations' ladder, the excavation tolerance at d. The band has `d / 32 / (2r + 1) + 1` steps of `2r + 1` distances. Steps are numbered from 1, and that number is the level. A level is restored to its step's first distance plus r, or to 2^32 - 1 if that's less.

## A row's symbols
Each symbol is from 0 to 15, and is coded with a model. Models last from one row to the next. Outside the grid, every cell is missing.

**First come the cells.** A cell is missing (0), continuous (1), or has a jump on its left (2), above it (3) or both (4). The row is cut into groups of 8, of which the last may be short. A group is all continuous (0), all missing (1) or mixed (2), and there's a model for each pair of groups to its left and above. A mixed group is followed by its cells, with a model for each triple of cells to the left, above and above right.

**Then come the levels** of the cells that aren't missing. Two cells that share an edge are *joined* if neither is missing, there's no jump between them, and they're on the same ladder. With L, A, AL and AR for the cells to the left, above, above left and above right, the first line that fits gives the prediction q, in quarters of a level, and the roughness g:

| What's joined | q, from their levels | g, from their roughness |
|-|-|-|
| The cell to L and A, both of those to AL, and A to AR | 3L + 2A - 2AL + AR | (L + AR) / 2 |
| The cell to L and A, and both of those to AL | 4(L + A - AL) | (L + A) / 2 |
| The cell to L and A | 2(L + A) | (L + A) / 2 |
| The cell to L | 4L | L |
| The cell to A | 4A | A |

If none fits, the level is written as a number, and the cell's roughness is 32. Otherwise:
1. The difference `level - (q + 2) / 4` becomes the miss m, by counting 0, -1, 1, -2, 2… as 0, 1, 2, 3, 4…
2. n is the least number for which `g >> n` is under 64.
3. The symbol is `m >> n`, or 15 if that's less, with a model for each pair of `(g >> n) / 4` and q mod 4. After 15 comes the number `(m >> n) - 15`.
4. If n isn't 0, the low n bits of m follow.
5. The cell's roughness is `3g / 4 + 4 * min(m, 131071)`.

A number is how many hex digits it has, which is none for 0, and then the digits, highest first. There's a model for the count and one for each digit's place. Whole levels have one such set, and the numbers after a 15 have another.

## A row's bytes
A model shares 32768 slots among its symbols, in order. At first, each symbol but the last has a quarter of the slots that are left. After it codes symbol s, the first slot of each symbol k moves by `(t - first slot) / 64`, where t is k if k ≤ s, and otherwise 32752 + k. For n plain bits, each value has `32768 >> n` slots.

Two states begin at 65536. The row's symbols are numbered from 0, and each uses the state for its number mod 2. From the last to the first, for a symbol with f slots that begin at c, and its state x:
1. If x is at least `f << 17`, its low 16 bits are written, and shifted out.
2. x becomes `x / f * 32768 + x mod f + c`.

State 0 and state 1 are then written, in 32 bits each.

## Version 2: strips
The byte after `CAVE` is 2, and the header begins with two more varints: the rows in a strip, and the sweep's number.

Before each strip's first row comes a *mark*, and another takes the place of the empty frame. A mark is a frame with a payload of 21 bytes:

| Bytes | What they hold |
|-|-|
| 8 | The tag, which is the CRC-64/XZ of the header's payload |
| 1 | 0 before a strip, and 1 at the end |
| 8 | The number of the strip's first row, or at the end, how many rows there are |
| 4 | The link, which is a copy of the CRC of the frame before |

A row's payload has an even size, so it's never taken for a mark. The CRCs run through the whole file, as in version 1. A reader that has lost its place searches for the size and the tag, checks the mark's CRC by going on from its link, and goes on from there to check the rows.

At each strip's start, every model is as it was at first. Cells above the strip count as missing, both in choosing a model and in what's joined. But a cell in the strip's first row still says whether it has a jump above it.
