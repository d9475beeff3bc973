# Reviews
Findings are taken out once they're fixed, and the rest keep their numbers.

## 2027-01-06, at dfe41db
One bug is still open. It doesn't overlap pieces, lose one or buy too little cloth.

### What I tried
- 20,000 random patterns with holes, tails, crossings, repeated points and slanted folds, mostly on
  folded cloth. About 17,000 gave a plan, and I checked each drawing's shapes, grain, layers and
  counts against its pattern. Nothing panicked, and no lopsided `cut N` piece went through both
  layers. Ten halves that were built to be symmetrical stayed on the top layer (since fixed).
- 3,000 symmetrical pieces with curves. All were cut two at a time.
- A pattern cut short at every byte, the same one twice over, CRLF, a drawing as the pattern, names
  that look like keywords or XML, odd widths, pipes, and `--out` reaching the pattern by a link.
- README.md's lengths, the gaps that it and NOTES.md name, and the time for up to 1,000 pieces.

I read the drawings as numbers, and didn't see them in a browser.

### Bugs, worst first
**2. A hundred curtains take three minutes.** With `--width 140cm`:

    units cm
    allowance 1
    piece Curtain
      cut 100
      grain 0,0 0,1
      line 0,0 138,0 138,250 0,250

They can only lie end to end, so seconds would do: `--trials 0` gives the same 252 m in 0.2 s, and
`cut 64` takes 0.1 s. It took 161 s and 192 s in two runs, printing nothing meanwhile, and `cut 200`
took 245 s. README.md warns of about 35 s for large pieces, but narrow strips are slow too: 200 of
138 by 5 cm took 16 s, and 300 of 138 by 20 cm took 38 s.

### For the owner to decide
These follow README.md or NOTES.md, but could hurt a user.
- **A lopsided `cut N` piece isn't cut two at a time,** which the owner has since settled (NOTES.md,
  rule 6). Being 0.01 mm out is enough. In cm with `allowance 1`, two of
  `line 0,0 48,0 47.999,28 0,28` take 600 mm of folded 100 cm cloth, where true rectangles take 300.
- **A near miss at a fold gets no warning.** In cm with `allowance 0` and `fold 0,0 0,60`,
  `line 0,0 24,0 24,60 0,60 0.001,30 0,10` gets a 50 cm cutting line within 0.01 mm of the fold.
  And `grain 0,0 0.001,60` takes a half off the fold, and puts it on the top layer.
- **A file that's cut short can still be planned,** as 169 of the shirt dress's 1,296 beginnings
  were. Its first 11 lines give a bodice front with no waist. The format has no end mark.
- **An exact fit in inches is lost to rounding.** A 44 in panel, or a 22 in half on the fold, is
  refused on 44 in cloth. For a piece that's just 36 in long, it says to buy 1 1/8 yd.
- **A piece with no area can be planned,** if it retraces a curve with other handles: `line 0,0`,
  `curve 0,8 8,8 8,0`, `curve 8,4 6,6 4,6`, `curve 2,6 0,4 0,0`.
- **An option that's given twice isn't refused,** though a pattern's setting is. `-w 140cm -w 90cm`
  gives a plan, with no warning.

## 2027-01-07, at c66dcaa
None of its bugs is still open. The code hadn't changed since the review above, so I looked where it
didn't.

### What I tried
- Where names, layer notes and grain arrows land, and what's painted over them, on the examples and
  some 2,500 jobs of strips, bands, and L and T shapes.
- 4,000 pieces, each written five more ways: another start, direction, angle or unit, with extra or
  repeated points, or with lines as curves. 480 were then refused for having no straight edge along
  the fold, and one was cut differently. All were halves in inches with a slanted fold, and were
  right in cm (since fixed).
- 20,000 symmetrical pieces with curves split at different places on the two sides. All were cut two
  at a time.
- The "as before" rules, against builds from before each of the last two tickets, on 2,000 patterns.
  Printed lines and drawings were the same, byte for byte, on one layer, and folded where no piece
  had `cut N` above 1.
- 2,500 jobs at the quick search's limits (63 to 65 pieces, 0.001 mm to 8 m long, on cloth from 1 mm
  to 20 m), with up to 16 cores asked for. None panicked or hung, and the cores never changed a plan.
- Names with every character up to U+1FFFF, odd numbers and options, twelve runs saving one file, a
  failed write, 100,000 pieces (20 s), an outline of 100,000 points, and plans across widths.

There's no browser here, so I too read the drawings as numbers, with letters half as wide as their size.

### For the owner to decide
These follow README.md or NOTES.md, but could hurt a user.
- **Many copies get a wasteful plan, with no hint of it.** In cm with `allowance 1` and
  `grain 0,0 0,1`, eleven of `line 0,0 18,0 9,25` take 270 mm of 140 cm cloth, so 200 would fit in
  5130 mm. They take 6983 mm, or 5491 mm with `--trials 100000000`.
- **Wider cloth, or leaving out `--nap`, can mean buying more.** The shirt dress needs 2.2 m of 140 cm
  cloth, but 2.1 m of 138 cm, or of 140 cm with a nap. Either of those plans would do for the first.
- **A piece can miss a hole that it fits.** In cm with `allowance 1` and `--width 50cm`, a 15.5 cm
  square isn't put in the 20 cm hole of `fold 0,0 0,1` with
  `line 0,0 20,0 20,40 0,40 0,30 10,30 10,10 0,10`. That's 595 mm where 420 would do.
- **Bug 2's slowness also reaches small jobs, if a piece is over 8 m.** Twenty drapes of 138 by 810 cm,
  with `allowance 1`, take 33 s on 140 cm cloth, where 790 cm ones take 0.04 s.
- **`--out /dev/stdout` gives a broken SVG,** since the printed lines follow its end tag.
