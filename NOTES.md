# Notes

## Open questions about the spec
- **Is a half turn "against the grain line"?** We say no, as dressmakers do: the grain line still
  runs along the cloth. On velvet or a one-way print it does matter, so `--nap` forbids it.
- **What shape is the seam allowance at a corner?** We take all the cloth that's within the
  allowance of the seam line, so corners are round. A paper piece with square corners sticks out
  further, and should be given by its cutting line, with an allowance of 0.
- **Does a trial have to mask every row?** We say no. A row is skipped if no other piece's row
  reaches between its first pixel and its last. A placement is only ever refused by masking, and
  the answers are those of a pixel-by-pixel check.
- **May a piece be just as wide as the cloth?** Only if that's a whole number of millimeters. A
  piece rounds outward and the cloth inward, so a 44 in panel is refused on 44 in cloth (1118 mm
  against 1117), though a 45 in one fits on 45 in. Allowing it needs a rule for the last part pixel.
- **Should a search have a time limit?** We say no, so that a job always gets the same plan. But
  more than 64 pieces the size of curtains take over half a minute with the default `--trials`.
  Charging more trials for a large piece would cure that, and would change those jobs' plans.

## Rules that must always hold
1. No two pieces share any cloth, seam allowances included.
2. Every piece lies wholly on the cloth that I'm told to buy.
3. Every piece's grain line runs along the cloth. With a nap, they all point the same way.
4. A silhouette covers all of its piece, so what fits in pixels fits on the table.
5. The fast overlap test gives the same answer as a pixel-by-pixel check.
6. I get just the pieces that the pattern asks for, and only a pair has a mirror image.
7. The drawing shows the pieces where the plan puts them.

## Other rules
- The same pattern and options always give the same plan, on any number of cores. More trials
  usually give a shorter one, but not always.
- A trial whose answer is recalled from an earlier layout still counts toward `--trials`.
- The first layout is always finished, however few trials are asked for.
- Every measurement is within 20 m of 0, and is read to the nearest thousandth of a millimeter.
- A piece with no grain line, no allowance or no area is refused, and so is a setting that's given
  twice. Two pieces may have the same name.
- A piece that's too wide for the cloth is refused, even if it would fit across the grain.
- A piece with a curve or a slanted grain line gets up to 0.052 mm more all around, to cover rounding.
- A seam line may cross itself. The piece is then all that it winds around. One that only goes back
  over itself has no area. If it retraces a bent curve with other handles, it may be planned as a
  sliver.
- A tail, where a piece's line goes out and comes straight back, is kept clear of other pieces and
  counts toward the piece's size, even with no allowance.
- Each piece has its name and a grain arrow on it. The letters are under 5 mm high only if the piece
  has no room for larger ones.
- The drawing replaces any file of that name, except the pattern itself.
- The exit code is 1 for a mistake in the pattern or a piece that's too wide, 2 for a bad option or a
  pattern that can't be read, and 3 if the output can't be written.
