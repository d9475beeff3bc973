# Notes

## Open questions about the spec
- **Is a half turn "against the grain line"?** We say no, as dressmakers do: the grain line still
  runs along the cloth. On velvet or a one-way print it does matter, so `--nap` forbids it.
- **What shape is the seam allowance at a corner?** We take all the cloth that's within the
  allowance of the seam line, so corners are round. A paper piece with square corners sticks out
  further, and should be given by its cutting line, with an allowance of 0.

## Rules that must always hold
1. No two pieces share any cloth, seam allowances included.
2. Every piece lies wholly on the cloth that I'm told to buy.
3. Every piece's grain line runs along the cloth. With a nap, they all point the same way.
4. A silhouette covers all of its piece, so what fits in pixels fits on the table.
5. The fast overlap test gives the same answer as a pixel-by-pixel check.
6. I get just the pieces that the pattern asks for, and only a pair has a mirror image.
7. The drawing shows the pieces where the plan puts them.
