# Notes

## Open questions about the spec
- **What is a tolerance?** The spec gives no formula. Here it's a fixed amount plus parts per million of the true distance, as on a scanner's data sheet.
- **What is a sudden jump?** The caller says, in the same form. It's measured at the farther of two cells that share an edge.
- **How is an excavation marked?** By rectangles of cells, which are known before the first row. Other shapes take several.
- **What counts as a point between a ledge and the wall?** Any rounding moves a point a little. Here the middle half of the gap stays empty, even if that takes a finer step than the tolerance asks for.
- **Should jumps survive a second coding?** Here they're found afresh from the restored distances, so one that's near the limit can be lost or gained. Keeping them would take a call that's given the `cells` too.
- **Should `finish` succeed when rows weren't taken?** Here it does, so that a file can be checked without reading it. But a caller who stops taking rows too soon isn't told. It could fail instead.
- **Should a frame's size have its own checksum?** That takes a version 2 of the format. Without one, a spoiled size can be called a cut, and a rare cut can be called damage and then can't be continued. Neither gives wrong rows.
- **Must forged files be handled safely?** Here they're only kept from causing a panic or an endless loop. A forged header can make a `Decoder` hold all that's pushed, and a forged row can mark a jump on the grid's outer edge. Stopping those takes a limit on areas, and a check of each row's marks.

## Rules that must always hold
1. Every distance comes back within the tolerance for its true range.
2. Inside an excavation area, every distance comes back within the tighter of the two tolerances.
3. A cell with no return comes back with no return, and no other cell does.
4. No point appears in the air between a ledge and the wall behind it.
5. No distance is predicted from the other side of a marked jump.
6. A damaged or unfinished file is refused, and never read as a different cave.
7. Coding a sweep row by row takes no more memory for a tall sweep than for a short one.

## Other rules
- An excavation that's given no tolerance is stored exactly.
- Excavations may overlap, be empty, or run past the last row. One that runs past the last column is refused, so a trench across the start of a full turn takes two.
- The first and last columns aren't neighbors, even in a full turn.
- An edge beside a missing return is never a jump.
- There can be any number of excavations, in any order. A sweep's time goes with its cells plus its areas.
- A header that claims to be longer than it is gets refused once its bytes stop making sense, without waiting for the rest.
- A row of the wrong size is refused, and the encoder can carry on.
- A sweep may have no rows.
- Bytes after the end of a sweep are refused.
- One flipped bit in a complete file is always reported as damage to its frame, or to the signature. If more bits of a frame's size are wrong, the file may be reported as cut short. By a chance match of a checksum, `finish` reports under 1 in 50 million cut files as damaged.
- Once a decoder has found damage, every later call fails in the same way, and it drops what's pushed. A file that's only cut short can still be continued.
- `Decoder.finish` checks and discards any rows that weren't taken. If there were any, `next_row` fails with `rows_discarded` from then on, though the rest of the file can still be pushed and checked.
- Coding a restored sweep again, with the same settings, moves no distance.
