# cutplan

cutplan tells a dressmaker how much cloth to buy for a garment, and how to cut it. You give it the
pattern's pieces in a text file, and the width of the cloth. It arranges the pieces with little
waste, prints the length to buy and saves a drawing of the cutting plan.

## Planning a garment
From this folder, build the program and plan one of the five garments in examples/:

    stet build -o tmp/cutplan
    tmp/cutplan examples/shirt-dress.txt --width 140cm --out tmp/plan.svg

The second command prints:

    Buy 2.2 m (2 3/8 yd).
    The plan has 21 pieces, and is 2137 mm long.

Open tmp/plan.svg in a browser to see the plan or to print it. Cut on its solid lines, and sew on the
dashed ones. The length to buy is rounded up to a tenth of a meter and to an eighth of a yard, and has
nothing extra for shrinking or for matching a print.

| Option | What it does |
|-|-|
| `-w`, `--width` | It gives the cloth's usable width, without its selvages, in `mm`, `cm`, `m` or `in`. |
| `-o`, `--out` | It says where to save the drawing, which is an SVG file. |
| `--nap` | It keeps every piece the same way up, for velvet or a one-way print. Otherwise a piece may be turned end for end. |
| `--folded` | It plans for cloth that's folded in half along its length, as described below. Otherwise the plan is for one layer, right side up. |
| `--trials` | It says about how many placements to try. The default is a million, which takes about 30 ms on the example, with four cores. Ten million take a quarter of a second, and save another 13 cm. |

The search uses up to six cores, and `STET_CORES=1` keeps it to one. The same pattern and options
always give the same plan, on any number of cores.

**`--out` replaces an ordinary file only if it's empty or begins with `<svg`,** as the drawings do.
Any other is refused before the search, with its name and exit code 2, so a slip such as `-o *.txt`
can't cost you a pattern. Devices such as /dev/null are written to as usual.

**Each outline's name, layer note and grain arrow are inside its cutting line,** whatever its shape.
They read along the cloth, with a letter counted as 0.6 times as wide as its size. Letters are from
5 to 30 mm, or down to 0.1 mm where there's no room for larger ones. So a label always fits a piece
that has room for a rectangle 1 mm across the cloth, and along it 0.1 mm plus 0.06 mm for each
letter of the name or the note, whichever is longer. On a thinner piece it may overflow.

## Patterns
A pattern is a text file:

    # A line that begins with # is a comment.
    units cm
    allowance 1.5

    piece Sleeve
      cut 1 pair
      grain 0,10 0,45
      line -18,14
      curve -10,13 -9,0 0,0
      curve 8,0 9,14 18,14
      line 12,55 -12,55

| Line | What it means |
|-|-|
| `units U` | `mm`, `cm`, `m` or `in`. It comes first. |
| `allowance N` | The seam allowance. Before the first piece it's for all of them, and in a piece it's for that one. |
| `piece NAME` | Begins a piece. |
| `cut N`, `cut N pairs` | How many to cut, from 1 (the default) to 10000. A pair is the piece and its mirror image. |
| `grain X,Y X,Y` | The grain line, from its tail to its head. It can be at any angle, as for a bias cut. |
| `fold X,Y X,Y` | Makes the piece a half, with its fold along the straight line through these points. |
| `line X,Y …` | Continues the seam line straight through these points. The very first point starts it. |
| `curve X,Y X,Y X,Y` | Continues it by a cubic Bézier curve: two handles, and then the end. |

X goes right and Y goes down, seen from the right side of the cloth. The seam line closes by itself.
The allowance is all the cloth that's within that distance of the seam line, so its corners are round.
If your paper pieces include theirs, give their cutting lines and `allowance 0`.

**An `allowance` between two pieces has to be indented.** Once the first piece has begun, if the
next line after an allowance is a `piece` line, blanks and comments aside, the allowance needs more
spaces or tabs before it than that line has. It's then for the piece above. Otherwise it's refused,
with its line number and exit code 1. For the piece below, put it after the `piece` line.

### Half pieces
A piece that's the same on both sides of a fold can be given as a half:

    piece Back
      fold 0,0 0,60
      line 0,0 24,0 24,60 0,60

The whole piece is the half joined to its mirror image in the fold.
- The fold's two points must differ, and a straight edge of the seam line must lie along it. The
  half can be on either side, but none of its points or handles may be on the other.
- A point that's exactly on the fold as you wrote it is on it, and a grain line that's exactly
  parallel is parallel, in every unit.
- The fold gets no seam allowance, and no line is drawn along it.
- With no `grain` line, the fold is the grain line, from tail to head. With one, the fold can be at
  any angle to it, and the whole piece has the given half's grain.
- `cut` counts whole pieces, so a pair is two.
- On one layer, a half is opened out, and is planned and drawn as its whole piece.

## Folded cloth
Add `--folded` to cut through two layers at once:

    tmp/cutplan examples/tea-dress.txt --width 140cm --folded --out tmp/plan.svg

That prints:

    Buy 1.8 m (2 yd).
    The plan has 18 pieces, and is 1723 mm long.
    Folded: 1723 mm. Opened out: 0 mm.

The cloth is folded in half along its length, right side out. `--width` is still the whole width,
and the folded width is half of it, rounded down to a millimeter. The drawing has the fold along the
top and the selvages along the bottom, and each outline there says how to cut it:

| It says | What it is | How to cut it |
|-|-|-|
| on fold | A half whose fold is exactly parallel to its grain line, once for each whole piece. It may be turned end for end, unless there's a nap. | Through both layers, but not along the fold. |
| both layers | A pair that isn't on the fold, or two of a symmetrical piece. | Through both layers, which gives two pieces. |
| top layer | Any other piece, right side up. | From the top layer only. The cloth beneath it goes unused. |

Any other half is opened out, and then treated like any other piece.

**A symmetrical piece with `cut N` is cut two at a time.** It has one "both layers" outline for every
two, and a "top layer" one as well if N is odd, all with the same name and color. So `cut 2` is one
outline, `cut 5` is three, and `cut 1` stays on the top layer. The bottom layer gives a mirror image,
so this is only done where that's the same piece:

| The piece is the same on both sides of | Without `--nap` | With `--nap` |
|-|-|-|
| a line along its grain, as a patch pocket is | two at a time | two at a time |
| only a line across its grain, as most collars are | two at a time | N on the top layer |
| neither, being lopsided or on the bias | N on the top layer | N on the top layer |

The two sides have to match to within 0.004 mm, or about 0.1 mm if the piece has a curve. If a mirror
image will do, write `cut 1 pair` in place of `cut 2`. On 140 cm, the shirt dress's yoke, collar and
cuff are cut two at a time, but not its bias tie, and it takes 2368 mm.

A piece that's too wide for the folded width goes on a second part of the cloth, which is opened out
to one layer of the whole width, and is drawn after the folded part. Nothing else goes there, and
nothing crosses between the parts. Only a piece that's too wide for the whole width is refused. The
first two printed lines count whole pieces, and use the sum of the two parts' lengths.

**One layer often needs less cloth,** since pieces can go anywhere on it and nothing is wasted beneath
them. The tea dress takes 1655 mm on one layer, and the bias gown takes about a quarter less than it
does folded. Folding saves cutting, so plan both ways before you buy.

## Limits
- With more than 64 pieces, or with one that's over 8 m long, a search can take minutes, even for
  narrow strips. Fewer `--trials` shorten it.
- A plan isn't the shortest possible. Many copies of a piece can waste cloth, a piece can miss a hole
  that it fits, and wider cloth can give a longer plan.
- Pieces are rounded up to whole millimeters and the cloth down, so a 44 in panel is refused on 44 in
  cloth.
- There's no warning when a point or a grain line just misses the fold, a file is cut short or an
  option is given twice.
- `--out /dev/stdout` mixes the drawing with the printed lines.

## What's proved, and what's only tested
The proofs are about runs that give a plan. They start from each piece as it was read, with its
curves replaced by short straight edges. A half that rounding would take off its fold has by then
been measured from that fold. They stop before anything is drawn or printed.

**These are checked on every run,** by a check that's proved, and no plan is drawn unless they hold:
- No two pieces share any cloth, allowances included, and each is wholly on the cloth to buy. Pieces
  may touch along a line between two pixels. On folded cloth this is about the top layer, and all
  that's cut from the bottom one is directly beneath a piece there.
- Each outline is placed as often as it's needed, and with a nap none is turned.
- Each half that's cut on the fold has its fold on the cloth's.

**These are proved:**
- The plan gives just as many of each piece as the pattern asks for, and a pair is a piece and its
  mirror image. Each keeps its size, to the micrometer, and has its grain line along the cloth.
- An opened half is the half joined to its mirror image. A half goes on the cloth's fold only if its
  own fold is parallel to its grain line, and is then neither over the fold nor off it.
- A half has the fold and the grain line that were read, direction included, unless rounding takes a
  point off that fold or changes whether the two are parallel.
- A silhouette covers all of its piece, so a fit in pixels is a real fit. The vector overlap test
  gives the same answers as a pixel-by-pixel check.
- On one core, the quick search gives the same plan as the plain one.
- The length to buy is rounded up no further than to the next tenth of a meter or eighth of a yard.
- Only the file that `--out` names is written, and only if the latest look found no other work there.

**Everything else is only tested.** That includes:
- Patterns and options are read correctly, and a piece is refused just when it should be. Curves are
  followed to within 0.051 mm, and a half's edges along its fold are found.
- What's on a fold or parallel to it as written is found to be so. Where rounding upsets that, the
  half still keeps its size and points the way its grain line does.
- A `cut N` piece is cut two at a time just if the bottom layer gives the same piece, and a piece goes
  on the opened part just if it's too wide for the folded one.
- The drawing that you cut from shows the plan, with its labels inside the cutting lines, and the
  printed lines are right.
- A file that holds other work is told from a drawing.
- The search always passes the check, several cores give one core's plan, and the program doesn't
  panic or hang.

## Working on the program
Run `stet prove --thorough` and `stet test --thorough --scripts` before you land a change. NOTES.md
has the rules that must always hold, and bench/load.sh times a build on the examples.

A pattern is read into pieces (src/pattern.stet), which make a job for each part of the cloth
(src/parts.stet, src/job.stet). Each piece is rendered as a one-bit silhouette of 1 mm pixels
(src/silhouette.stet). A trial masks its rows against the cloth that's taken, 256 pixels at a time
with AVX2 (src/bitmap.stet). Pieces slide along the cloth until they fit, and simulated annealing
looks for a good order to lay them in (src/annealing.stet). The best layout is checked
(src/plan.stet) and then drawn (src/drawing.stet).

There are two searches. The plain one (src/search.stet) keeps a picture of the whole cloth
(src/cloth.stet). It's used for more than 64 pieces, for a piece over 8 m long, and for a job that's
mostly rings or slivers. The quick one is used for the rest, and does less work:
- It masks a row against the silhouettes that are on the cloth, and only where their rows' extents
  meet. It compares those 32 rows at a time (src/spread.stet).
- It recalls how a piece slid before, if nothing in its way has moved (src/trail.stet).
- Other cores start on the next few attempts, on a guess at how the earlier ones will turn out
  (src/quick_search.stet).

Both searches are proved to follow one model, trial for trial, which is in src/slide_model.stet,
src/spot_model.stet and src/search_model.stet. So a change to how a spot is chosen has to be made
in the model too. The model takes the dice, the temperature and the first order from
src/annealing.stet as they are.

Among the scripts, test/drawing.py measures real drawings against their pattern files with none of
the program's code, and test/same_plans.sh notices any change to twelve recorded plans.
