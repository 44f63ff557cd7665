# Notes

## Open questions about the spec
- **Should a header's size have a limit?** A header that claims 2^40 bytes, gives a valid number of columns and then runs into zeros reads as a list of empty excavations. So a reader holds all that's pushed, as does salvage without supplied settings, whatever the letters are. Refusing it would limit the number of excavations, so here it waits.

## Rules that must always hold
1. Every distance comes back within the tolerance for its true range.
2. Inside an excavation area, every distance comes back within the tighter of the two tolerances.
3. A cell with no return comes back with no return, and no other cell does.
4. No point appears in the air between a ledge and the wall behind it, in a preview either.
5. No distance is predicted from the other side of a marked jump.
6. Ordinary reading refuses a damaged or unfinished file, and never reads it as a different cave.
7. Coding a sweep row by row takes no more memory for a tall sweep than for a short one.
8. Every row that salvage gives is exactly the row of that number in the undamaged file. A lost row is never made up, or passed off as missing returns. Sweeps that share a number and settings can't always be told apart. That's the one limit on this rule, besides forgery and a chance match of a checksum.
9. Salvage goes forward only, and stops at the sweep's end. So long as the settings are known, a row comes back if its strip is intact from the strip's start through that row, unless a row of a later strip or the sweep's end was found first.
10. Strips change no restored distance or jump mark.
11. A preview cell has no return exactly when no cell of its block has one.
12. A preview takes no more memory for a tall sweep than for a short one.
13. If the version and the settings are intact, salvage's answer doesn't depend on what the first four bytes hold.
14. Salvage's memory doesn't grow with the length of the damage, whatever size a row claims to have. The question above is the one exception.

## Other rules
- A tolerance is a fixed amount plus parts per million of the true distance.
- The caller says what a jump is, in the same form. It's measured at the farther of two cells that share an edge.
- An excavation is marked by rectangles of cells, which are known before the first row.
- The middle half of the gap between a ledge and the wall stays empty, even if that takes a finer step than the tolerance asks for.
- A row has at most 1,048,576 columns.
- An excavation that's given no tolerance is stored exactly.
- Excavations may overlap, be empty, or run past the last row. One that runs past the last column is refused, so a trench across the start of a full turn takes two.
- The first and last columns aren't neighbors, even in a full turn.
- An edge beside a missing return is never a jump.
- There can be any number of excavations, in any order. A sweep's time goes with its cells plus its areas.
- A header that claims to be longer than it is gets refused once its bytes stop making sense, without waiting for the rest.
- A row of the wrong size is refused, and the encoder can carry on.
- A sweep may have no rows.
- Bytes after the end of a sweep are refused.
- One flipped bit in a complete file is always reported as damage to its frame, or to the signature. If more bits of a frame's size are wrong, the file may be reported as cut short. For a header's size, the chunks can decide which. By a chance match of a checksum, `finish` reports under 1 in 50 million cut files as damaged.
- Once a decoder has found damage, every later call fails in the same way, and it drops what's pushed. A file that's only cut short can still be continued.
- `Decoder.finish` checks and discards any rows that weren't taken, and still succeeds. If there were any, `next_row` fails with `rows_discarded` from then on, though the rest of the file can still be pushed and checked.
- Coding a restored sweep again, with the same settings, moves no distance. Its jumps are found afresh, so one that's near the limit can be lost or gained.
- A forged file is only kept from causing a panic or an endless loop. A forged header can make a reader hold all that's pushed, and a forged row can mark a jump on the grid's outer edge.

### Strips
- Settings may ask for strips, by a height of at least one row and a 64-bit sweep number. Strips are counted from row 0, and the last may be short.
- Each row's bytes are still returned at once, and the number of rows needn't be known beforehand.
- Strips of 64 rows add at most 5% to the demo's file.
- A file with strips is in version 2 of the format, and one without is in version 1. Ordinary reading takes both, and is as strict with each.

### Salvage
- It gives each row that it can, with its number, and each run of lost rows. They come in rising order, each row once, and neighboring losses are one run. How the bytes are cut into chunks makes no difference.
- At the end it gives the number of rows, or none if the file's end can't be read. Then no loss is reported after the last row found.
- A second copy of a strip fills in for a damaged first one, if it comes before any row of a later strip, and before the end.
- A strip that's repeated gives no row twice, and one that comes after a row of a later strip is skipped. So fragments should be given in the file's order.
- Bytes after the sweep's end are ignored, even if that end is an early copy, or they hold a good copy of rows that were lost.
- Anything from a sweep with another number or other settings counts as damage. So does an end that counts fewer rows than have been found.
- A file without strips is one strip.
- The letters `CAVE` may be any four bytes. But if they're wrong and the version or the settings can't be read from byte 4 on, it fails as not a coded sweep, even if they're only cut short. Ordinary reading and the preview always refuse wrong letters.
- The version byte counts as part of the settings, and is never guessed.
- If the settings at the file's start are damaged, it fails, unless the caller supplies them. Then the bytes may begin anywhere. Supplied settings are refused if they have no strips, or an excavation past the last column.
- Supplied settings have to be exactly the sweep's, with the excavations in the same order. If they differ in any way, it gives no rows, no loss and an unknown number of rows.
- Given a first row and a count, it gives only the rows and losses in that range, which may be empty or run past the last row. With strips of 64, the last 100 of the benchmark's 10,000 rows take under a tenth of the time that all do.
- Its memory doesn't grow with the rows. Its time goes with the bytes, cells and areas, however many strips there are, even on a card full of junk.

### Preview
- It has half the rows and half the columns, each rounded up, and holds only distances. A cell stands for a block of 2 rows and 2 columns, counted from row 0 and column 0. The last blocks may be smaller.
- A cell shows the mean of the restored distances in one patch of its block, to the nearest whole number, with halves up. Cells with no return don't count.
- The patch is the block's nearest return, and all that it reaches within the block by edges that aren't jumps. So a block with a jump shows its nearest surface, even if that's one stray return. Of returns that are equally near, the first in reading order is taken.
- The file marks no jumps across a corner. If no edge in the block joins two returns, the one in the opposite corner is in the patch too, unless their true distances could be a jump apart.
- If the mean could be in the middle half of a jump that's marked within the block, as where a ledge tapers into the wall, the cell shows the nearest return alone.
- A row is ready as soon as both its rows have come. A last row with no partner is ready once the file's end has been read, even if stray bytes follow it.
- It reads files with strips or without, in chunks of any size. A damaged or unfinished file fails as in ordinary reading, after the rows that were ready. `finish` treats preview rows that weren't taken as `Decoder.finish` treats rows, so it may succeed while it discards them.
