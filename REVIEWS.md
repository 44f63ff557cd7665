# Reviews

## 2027-01-08, at 8af6061

**No bug found.**

### What was tried
All of it was run from a program that added the package with `stet add`.
- A million random sweeps, with distances near a jump apart and near 2^32, gaps, excavations, odd sizes and strips of many heights. Each preview cell was checked against its block, and each preview row came as early as it should.
- The same files with bytes flipped, zeroed, removed, repeated or cut off, and with another sweep's bytes put in. In the same chunks, a preview always failed just as ordinary reading did, after the rows that were ready. Salvage never gave a wrong row or count, and gave every intact row but those in question 3.
- Every flipped bit of two small files, one with strips and one without.
- Rows of 1,048,576 cells, 400,000 rows, and half a million areas, pushed whole and a byte at a time. No way of writing or reading took over 1.4 s.
- README.md's three examples and the demo, which give what it says.

### For the owner to decide
README.md or NOTES.md allows each of these, but each could hurt a user. The tolerance is 0 and the jump is 50. In 2 and 3 the sweep has one column, holding 1000 to 1005, in strips of 2 rows.

1. **Should one stray return hide the wall in a preview?** The rows [5000, 5002] and [300, 5004] are shown as 300. So a speck of dust or a drip replaces three returns from the wall, and the wall seems to have a hole. This is the open question in NOTES.md.
2. **Should salvage mix two caves without a warning, if a sweep number is used twice?** The card holds an old sweep of 7000 to 7005, with the same settings and number. The new one is written over it, and the power fails after row 1. Salvage gives 1000, 1001, 7002, 7003, 7004 and 7005, with no loss and a count of 6, just like a whole sweep. Ordinary reading refuses the same bytes as damaged. README.md warns of this, but its example has the number 1, which a caller may copy.
3. **Should intact rows be lost because something came too early?** Each loss is reported, but no call gets the rows back from those bytes.
   - A copy of the encoder's last 26 bytes is inserted after row 1. Rows 2 to 5 are lost, though every strip is intact and in order. NOTES.md says that bytes after the end are ignored, but README.md says that a row comes back "whatever was changed, removed or inserted elsewhere".
   - The file is in two fragments, and rows 4 and 5 and the end come first on the card. Given the settings, salvage loses rows 0 to 3.
   - A file with row 2 zeroed is followed by a whole, good copy of itself. Rows 2 and 3 are still lost. A second copy of a strip only fills in if it comes before any later strip, and before the end.
4. **Should `Previewer.finish` succeed when it discards the last row?** A caller pushes the bytes of 3 rows and takes the one preview row that's ready. It then pushes the encoder's last bytes and calls `finish`, which succeeds, and the second preview row is never seen. With a `Decoder`, or an even number of rows, the same steps lose nothing. README.md warns of this.

### Also noticed
If several bits of a header's size are wrong, the size of the chunks can decide whether the file is called damaged or cut short. It's refused either way.

## 2027-01-08, second review, at 6f28998

**No bug found.**

### What was tried
This looks where the first review didn't. It too used a program that added the package with `stet add`.
- A decoder written in Python from FORMAT.md, on 6,000 random sweeps. It read every file to the same distances and jumps as the package. The sweeps had up to 3,100 columns, allowances up to 2^32 - 1 and a million ppm, strips of up to 2^63 - 1 rows, and sweep numbers up to 2^64 - 1. A `--dev` build and an optimized one gave the same bytes and answers.
- The 2 million preview cells of those sweeps, each compared with an exact answer worked out from NOTES.md's rules. The project's tests only do that for sweeps that are stored exactly, and these were rounded too.
- Calls in any order, on 100,000 small sweeps: empty pushes, pushing far ahead, `finish` in the middle and twice, and carrying on after it, for both `Decoder` and `Previewer`. Each encoder was given a row of the wrong size before every good one.
- Salvage of those with strips, from cards that held up to three copies of each strip, damaged in different rows, with junk and repeated headers between them. The caller took rows late, and asked for ranges up to row 2^56. Every row, loss and count was the expected one.
- Times and sizes for up to 4 million cells of railings, half-missing returns, pure noise and excavations in every other column, and for half a million areas with 400,000 strips. That included calling `finish` after every 512 bytes, and `settings` after every row. Nothing took over 1.2 s, and pure noise grew by 3%.
- `stet release` of the package, which passes.

### For the owner to decide
These are besides the four above, which are still open. The sweep has one column, holding 1000 to 1005, with a tolerance of 0 and a jump of 50.

5. **Should one bad bit in the signature stop salvage?** The low bit of byte 0 is flipped, so the settings, every row and all their checksums are intact. `Salvager()` fails with "this isn't a coded sweep", and gives no row. Flipping the low bit of byte 4 makes it report an unknown version. With strips, supplying the settings gets all six rows back. Without strips, no call does. The documents say that salvage fails if the *settings* are damaged, and don't say whether the signature counts as part of them.
6. **Should the order of the excavations matter to `Salvager(settings)`?** The sweep has strips of 2 rows, and two areas of one cell, in rows 0 and 4. Given the same areas in the other order, salvage of the undamaged file finds no row, no loss and no count, just as on a blank card. README.md does ask for "exactly these settings". But the order changes nothing else about a sweep, so someone who types the settings in again from a notebook could conclude that it's gone.
