# Notes

## Open questions about the spec
1. May a name be turned to run along a narrow piece? The ticket lets lettering move or change size,
   so I judged its room as it reads today, along the cloth. A 44-letter name on a 2 cm strip that
   lies across the cloth has 0.7 mm letters, where turned ones could be over 5 mm.

## Rules that must always hold
1. No two pieces share any cloth, seam allowances included, in either layer or either part.
2. Every piece lies wholly on the cloth that I'm told to buy, and in one part of it.
3. Every piece's grain line runs along the cloth, in both layers. With a nap, they all point the
   same way.
4. A silhouette covers all of its piece, so what fits in pixels fits on the table.
5. The fast overlap test gives the same answer as a pixel-by-pixel check.
6. Cutting as drawn, through the layers named, gives just the pieces that the pattern asks for,
   whole and true to size. Only a pair has a mirror image: a `cut N` piece never comes out as one.
7. The drawing shows the pieces where the plan puts them, with no line along a piece's fold.
8. A half that's cut on the fold is never off it, nor over it.
9. With no `fold` and no `--folded`, plans, drawings and speed are as they were before either, apart
   from the pieces' lettering and arrows.
10. A run never destroys a pattern, and a refused run changes no file.
11. Repeating a point never changes how a piece is cut.

## Other rules
- A half turn isn't against the grain, since the grain line still runs along the cloth. Only `--nap`
  forbids it.
- A seam allowance is all the cloth that's within that distance of the seam line, so its corners are
  round.
- A trial skips a row if no other piece's row reaches between its first pixel and its last. A
  placement is only ever refused by masking.
- A piece rounds outward and the cloth inward, so a piece can be just as wide as the cloth only if
  that's a whole number of millimeters. A 44 in panel is refused on 44 in cloth (1118 mm against
  1117). The same rounding decides whether a piece fits the folded width.
- A search has no time limit, so that a job always gets the same plan.
- The same pattern and options always give the same plan, on any number of cores. More trials
  usually give a shorter one, but not always.
- A trial whose answer is recalled from an earlier layout still counts toward `--trials`.
- The first layout is always finished, however few trials are asked for.
- Every measurement is within 20 m of 0, and is read to the nearest thousandth of a millimeter.
- A piece is refused if it has no allowance, no area, or neither a grain line nor a fold. So is a
  setting that's given twice. Two pieces may have the same name.
- In an allowance's indent, a tab counts as one space.
- A piece that's too wide for the cloth is refused, even if it would fit across the grain.
- A piece with a curve or a slanted grain line gets up to 0.052 mm more all around, to cover rounding.
  A half that's opened out along a slanted fold gets up to 0.001 mm more again.
- A curve whose handles and end are all at its start only repeats that point.
- A seam line may cross itself. The piece is then all that it winds around. One that only goes back
  over itself has no area. If it retraces a bent curve with other handles, it may be planned as a
  sliver.
- A tail, where a piece's line goes out and comes straight back, is kept clear of other pieces and
  counts toward the piece's size, even with no allowance.
- A point is on a fold if it's exactly on it as it was written, in any unit and to any number of
  places, or once it's been read to the nearest micrometer. The same goes for a grain line that's
  parallel to a fold, which may point either way.
- Where rounding would take a point off its fold, that half's points are measured along the fold and
  out from it, and are rounded then.
- The edge that closes a seam line counts as a straight edge along the fold, and so does a curve
  whose ends and handles are all on it. A tail that runs along the fold is ignored.
- A half may meet its fold along several edges. The whole piece has a hole between them, which gets
  a seam allowance.
- On the folded part and off the fold, a symmetrical `cut N` piece has one outline through both
  layers for every two, and one on the top layer if N is odd, all with one name and color. Any other
  has N on the top layer. An opened half is judged as its whole piece.
- A piece is symmetrical if it's the same on both sides of a line along its grain. Without a nap, a
  line across its grain will do too. A slanted line won't, since the grain would come out wrong.
- Symmetry is judged on the seam line, wherever it starts and whatever extra points are on it, and a
  tail or a slit is part of it. The two sides may differ by rounding: 0.004 mm, and twice the margin
  for a curve or a slant that's given above. That's 0.11 mm at most.
- A piece that isn't cut on the fold may still touch it. Its cutting line is drawn there, and the
  fold has to be slit.
- The two parts of a folded plan share `--trials`, in proportion to their outlines. Each attempt at
  a layout counts as at least 10 trials for each outline on the fold.
- The drawing leaves out a part that has no pieces. The cloth that's left over from rounding up is at
  the end of the last part.
- A name is on one line, and is never turned to follow its piece.
- A label's name, note and arrow are one beneath another in the roomiest part of the piece. If that
  would take letters under 5 mm, each goes wherever there's room for it. Room is measured to about
  0.1 mm, and a line of text is counted as 1.25 times as high as its size.
- `--out` is checked again after the search. A link is judged by the file that it leads to, and a
  file that can't be read is refused. /dev/stdout and /dev/stderr are added to, even if they go to a
  file.
- The exit code is 1 for a mistake in the pattern or a piece that's too wide, 2 for a bad option or a
  pattern that can't be read, and 3 if the output can't be written.
