# Notes

## Rules that must always hold
1. No two pieces share any cloth, seam allowances included, in either layer or either part.
2. Every piece lies wholly on the cloth that the user is told to buy, and in one part of it.
3. Every piece's grain line runs along the cloth, in both layers. With a nap, they all point the
   same way.
4. A silhouette covers all of its piece, so what fits in pixels fits on the table.
5. The fast overlap test gives the same answer as a pixel-by-pixel check.
6. Cutting as drawn, through the layers named, gives just the pieces that the pattern asks for,
   whole and true to size. Only a pair has a mirror image: a `cut N` piece never comes out as one.
7. The drawing shows the pieces where the plan puts them, with no line along a piece's fold.
8. A half that's cut on the fold is never off it, nor over it.
9. A run never destroys a pattern, and a refused run changes no file.
10. Repeating a point never changes how a piece is cut. A curve whose handles and end are all at its
    start only repeats that point.

## Other rules

### Reading a pattern
- Every measurement is within 20 m of 0, and is read to the nearest micrometer.
- A piece is refused if it has no allowance, no area, or neither a grain line nor a fold. So is a
  setting that's given twice. Two pieces may have the same name.
- In an allowance's indent, a tab counts as one space.
- A seam line may cross itself. The piece is then all that it winds around. One that only goes back
  over itself has no area. If it retraces a bent curve with other handles, it may be planned as a
  sliver.
- A tail, where a seam line goes out and comes straight back, is kept clear of other pieces and
  counts toward the piece's size, even with no allowance. A tail along a fold is ignored.
- A piece with a curve or a slanted grain line gets up to 0.052 mm more all around, to cover rounding.
  A half that's opened out along a slanted fold gets up to 0.001 mm more again.

### Halves
- A point is also on a fold, and a grain line parallel to it, if that's only so once they've been
  read to the nearest micrometer. Where rounding would take a point off its fold, that half's points
  are measured along the fold and out from it, and are rounded then.
- A grain line that's parallel to a fold may point either way, and the half points with it.
- The edge that closes a seam line counts as a straight edge along the fold, and so does a curve
  whose ends and handles are all on it.
- A half may meet its fold along several edges. The whole piece has a hole between them, which gets
  a seam allowance.

### Cutting
- A piece that's too wide for the cloth is refused, even if it would fit across the grain. A piece's
  width is rounded up to a millimeter, both for that and to see whether it fits the folded width.
- Symmetry is judged on the seam line, wherever it starts and whatever extra points are on it, and a
  tail or a slit is part of it. The two sides may differ by 0.004 mm, and twice the margin for a
  curve or a slant that's given above. That's 0.11 mm at most.
- A piece that isn't cut on the fold may still touch it. Its cutting line is drawn there, and the
  fold has to be slit.

### Searching
- A search has no time limit, and always finishes its first layout, however few trials are asked
  for. More trials usually give a shorter plan, but not always.
- A trial whose answer is recalled from an earlier layout still counts toward `--trials`. The two
  parts of a folded plan share the trials, in proportion to their outlines. Each attempt at a layout
  counts as at least 10 trials for each outline on the fold.
- A trial skips a row if no other piece's row reaches between its first pixel and its last. A
  placement is only ever refused by masking.

### Drawing and saving
- The drawing leaves out a part that has no pieces. The cloth that's left over from rounding up is at
  the end of the last part.
- A name is never turned or wrapped.
- A label's name, note and arrow are one beneath another in the roomiest part of the piece. If that
  would take letters under 5 mm, each goes wherever there's room for it. Room is measured to about
  0.1 mm, and a line of text is counted as 1.25 times as high as its size.
- `--out` is checked again after the search. A link is judged by the file that it leads to, and a
  file that can't be read is refused. /dev/stdout and /dev/stderr are added to, even if they go to a
  file.
- The exit code is 1 for a mistake in the pattern or a piece that's too wide, 2 for a bad option or a
  pattern that can't be read, and 3 if the output can't be written.
