# cutplan

Arranges a dressmaker's pattern pieces on cloth with little waste, draws the cutting plan as SVG,
and says how much to buy.

    stet build -o tmp/cutplan
    tmp/cutplan examples/shirt-dress.txt --width 140cm --out tmp/plan.svg

prints

    Buy 2.2 m (2 3/8 yd).
    The plan has 21 pieces, and is 2137 mm long.

| Option | |
|-|-|
| `-w`, `--width` | The cloth's usable width, without its selvages, in `mm`, `cm`, `m` or `in`. |
| `-o`, `--out` | Where to save the drawing. A browser can show and print it. |
| `--nap` | Keeps every piece the same way up, for velvet or a one-way print. Otherwise a piece may be turned end for end. |
| `--trials` | About how many placements to try. The default is a million, which takes about 30 ms on the example, with four cores. Ten million take a quarter of a second, and save another 13 cm. |

The plan is for one layer of cloth, right side up. The length is rounded up to a tenth of a meter and
to an eighth of a yard, and has nothing extra for shrinking or for matching a print.

It uses up to six cores for the search, and `STET_CORES=1` keeps it to one. The plan is the same
either way. examples/ has four garments, and bench/load.sh times a build on them.

## Patterns
A pattern is a text file:

    # A line that begins with # is a comment.
    units cm
    allowance 1.5

    piece Sleeve
      cut 1 pair
      grain 0,10 0,45
      line -18,14
      curve -10,13 -9,0 0,0
      curve 8,0 9,14 18,14
      line 12,55 -12,55

| Line | |
|-|-|
| `units U` | `mm`, `cm`, `m` or `in`. It comes first. |
| `allowance N` | The seam allowance. Before the first piece it's for all of them, and in a piece it's for that one. |
| `piece NAME` | Begins a piece. |
| `cut N`, `cut N pairs` | How many to cut, from 1 (the default) to 10000. A pair is the piece and its mirror image. |
| `grain X,Y X,Y` | The grain line, from its tail to its head. It can be at any angle, as for a bias cut. |
| `line X,Y …` | Continues the seam line straight through these points. The very first point starts it. |
| `curve X,Y X,Y X,Y` | Continues it by a cubic Bézier curve: two handles, and then the end. |

X goes right and Y goes down, seen from the right side of the cloth. The seam line closes by itself.
Draw the whole of a piece that would be cut on the fold. The allowance is round at corners, so if
your paper pieces include theirs, give their cutting lines and `allowance 0`.

## How it works
Each piece is rendered as a one-bit silhouette of 1 mm pixels (src/silhouette.stet). A trial masks
its rows against the cloth that's taken, 256 pixels at a time with AVX2 (src/bitmap.stet). Pieces
slide along the cloth until they fit, and simulated annealing looks for a good order to lay them in
(src/annealing.stet).

There are two searches, which give the same plan. The plain one (src/search.stet) keeps a picture of
the whole cloth (src/cloth.stet). It's used for more than 64 pieces, for a piece over 8 m long, and
for a job that's mostly rings or slivers. On large pieces it's slow: 65 panels of 2 by 1.3 m take
about 35 s, or 0.2 s with `--trials 10000`. The quick one is used for the rest, and does less work:
- It masks a row against the silhouettes that are on the cloth, and only where their rows' extents
  meet. It compares those 32 rows at a time (src/spread.stet).
- It recalls how a piece slid before, if nothing in its way has moved (src/trail.stet).
- Other cores start on the next few attempts, on a guess at how the earlier ones will turn out
  (src/quick_search.stet).

## What's proved, and what isn't
The proofs are about runs that give a plan. That the program never panics or hangs is only tested.

**Checked on every run, by a check that's proved** (src/plan.stet). No plan is drawn unless:
- no pixel is in two pieces' silhouettes
- every silhouette is inside the cloth's width and the plan's length, which ends where the last
  one does
- each shape is placed as many times as was asked
- with a nap, no piece is turned.

That check looks at every pixel where two pieces' boxes meet, 64 at a time, and doesn't rely on the
search or the vector code. That the search always passes it is only tested.

**Proved of the pieces.** These start from each piece as it was read, with its curves already
replaced by short straight edges.
- A piece is turned onto its grain line exactly, or if that's slanted, to the nearest micrometer,
  with a micrometer added all around (src/outline.stet).
- The shapes to cut are just the pattern's pieces, in its numbers, with a mirror image for each
  pair. Each lies along its grain, upright or turned end for end (src/job.stet).
- A silhouette covers all of its piece, allowance included (src/silhouette.stet). So a pixel fit is
  a real fit: no point is in two pieces, and each is on the cloth to buy (src/plan.stet). That's
  for every point on a grid of micrometers, except on the lines between pixels, where two pieces
  may touch.
- The width is rounded down to whole pixels. The tenths of a meter and the eighths of a yard are the
  fewest that hold the plan (src/measure.stet).

**Proved of the search.**
- The vector overlap test gives the same answers as a pixel-by-pixel check, in both searches. A
  slide stops at the first place that fits, so no fit is false and none is skipped (src/bitmap.stet,
  src/cloth.stet, src/spread.stet). The same goes for a slide that's recalled (src/trail.stet).
  A piece only slides along some of the cloth's rows, so it can miss a gap that it would fit.
- The quick search gives the plain one's plan, in whatever order its tasks start and finish
  (src/quick_search.stet). On one core that's the code that runs. On more, the same three steps are
  run by Stet's `parallel.work_through`, which the prover can't see into, so that call is only
  tested.

Both searches are proved to follow one model, trial for trial, which is in src/slide_model.stet,
src/spot_model.stet and src/search_model.stet. So a change to how a spot is chosen has to be made
in the model too. The model takes the dice, the temperature and the first order from
src/annealing.stet as they are. `stet prove` lists those as assumed to return, and nothing is proved
about how short a plan they find.

**Only tested.**
- A pattern and the options are read correctly and handed to the proved code, and a piece is refused
  just if it's too wide or has no area.
- A curve's edges stay within 0.051 mm of it, which is the margin that its piece is given.
- A tail with no width and no allowance, which can lie wholly on a line between pixels, is kept out
  of other pieces.
- A silhouette takes no more pixels than it has to.
- The drawing shows the plan, and the lengths are written out correctly. test/drawing.py measures
  the drawing against the pattern file, true curves included, for all four examples and for 24
  made-up patterns in every unit and at any grain.
- Each piece's name and grain arrow are centered on it. On a narrow, slanted piece they can reach
  past its edge.
- Real threads give one core's plan, on each of test/drawing.py's patterns. test/same_plans.sh also
  checks that nine plans are still what they were before the quick search was written.
