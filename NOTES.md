# Notes

## Rules that must always hold
Comments cite these by number.

1. Every distance comes back within the tolerance for its true range.
2. Inside an excavation area, every distance comes back within the tighter of the two tolerances.
3. A cell with no return comes back with no return, and no other cell does.
4. No point appears in the air between a ledge and the wall behind it, in a preview either.
5. No distance is predicted from the other side of a marked jump.
6. Ordinary reading refuses a damaged or unfinished file, and never reads it as a different cave.
7. Row by row, a tall sweep takes no more memory than a short one, whether it's coded, read, previewed or salvaged. Nor does salvage's memory grow with the length of the damage, whatever size a row claims to have. The one limit on this rule is that a header may have any size, since there can be any number of excavations. So a damaged or forged header that goes on looking like excavations, as zeros do, makes a reader hold all that's pushed. That includes salvage without supplied settings, whatever the first four bytes hold.
8. Every row that salvage gives is exactly the row of that number in the undamaged file. A lost row is never made up, or passed off as missing returns. Sweeps that share a number and settings can't always be told apart. That's the one limit on this rule, besides forgery and a chance match of a checksum.
9. Salvage goes forward only, gives no row twice, and stops at the sweep's end, even if that's an early copy. So long as the settings are known, a row comes back if any copy of its strip is intact from the strip's start through that row, unless a row of a later strip or the sweep's end was found first.
10. Strips change no restored distance or jump mark.
11. A preview cell has no return exactly when no cell of its block has one.
12. If the version and the settings are intact, salvage's answer doesn't depend on what the first four bytes hold.

## Other rules
These are the ones that neither SPEC.md nor README.md gives.

### Coding
- The first and last columns aren't neighbors, even in a full turn, and an edge beside a missing return is never a jump.
- Excavations are known before the first row. They may come in any order, overlap, be empty, or run past the last row. One that runs past the last column is refused, so a trench across the start of a full turn takes two.
- A sweep's time goes with its cells plus its areas.
- A row of the wrong size is refused, and the encoder can carry on.
- A sweep may have no rows.
- Strips are at least one row high and are counted from row 0, so the last may be short. A sweep's number has 64 bits.

### Ordinary reading
- Bytes after the end of a sweep are refused.
- A header that claims to be longer than it is gets refused once its bytes stop making sense, without waiting for the rest.
- One flipped bit in a complete file is always reported as damage to its frame, or to the signature. If more bits of a frame's size are wrong, the file may be reported as cut short. For a header's size, the chunks can decide which. By a chance match of a checksum, `finish` reports under 1 in 50 million cut files as damaged.
- Once a decoder has found damage, every later call fails in the same way.
- `Decoder.finish` checks the rows that it discards, and still succeeds. If there were any, `next_row` fails with `rows_discarded` from then on. The rest of the file can still be pushed and checked, and damage is reported ahead of discarded rows.
- A forged file is only kept from causing a panic or an endless loop. A forged row can mark a jump on the grid's outer edge.

### Salvage
- How the bytes are cut into chunks makes no difference.
- `settings` returns supplied settings at once, and otherwise none until `next` has read them. A failure to read them is final.
- An end that counts fewer rows than have been found counts as damage.
- If the first four bytes are wrong, it fails as not a coded sweep even if the version or the settings are only cut short.
- Supplied settings are refused if they have an excavation past the last column.
- A range of rows may be empty, or run past the last row.
- Its time goes with the bytes, cells and areas, however many strips there are, even on a card full of junk.

### Preview
- Blocks are counted from row 0 and column 0, so the last ones may be smaller.
- A cell shows the mean of one patch of its block. The patch is the block's nearest return, and all that it reaches within the block by edges that aren't jumps. Of returns that are equally near, the first in reading order is taken.
- The file marks no jumps across a corner. If no edge in the block joins two returns, the one in the opposite corner is in the patch too, unless their true distances could be a jump apart.
- If the mean could be in the middle half of a jump that's marked within the block, as where a ledge tapers into the wall, the cell shows the nearest return alone.
- A row is ready as soon as both its rows have come. A last row with no partner is ready once the file's end has been read, even if stray bytes follow it.
- `settings` returns those of the full sweep.
- `finish` treats preview rows that weren't taken as `Decoder.finish` treats rows. A row that still waits for its partner isn't discarded.
