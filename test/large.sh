#!/bin/sh
# Runs the built program, $PROGRAM, at the limits: the most copies, and the largest measurements.
set -eu

cat > patches <<END
units cm
allowance 0.5
piece Patch
  cut 10000 pairs
  grain 0,0 0,1
  line 0,0 9,0 9,9 0,9
END
"$PROGRAM" patches --width 1m --out plan.svg > out
grep -F 'Buy 200.0 m' out
test "$(grep -c '<g ' plan.svg)" = 20000

# The largest odd number, cut two at a time.
sed 's/10000 pairs/9999/' patches > singles
"$PROGRAM" singles --width 1m --folded --out plan.svg > out
grep -F 'The plan has 9,999 pieces, and is 100000 mm long.' out
test "$(grep -c '>both layers<' plan.svg)" = 4999
test "$(grep -c '>top layer<' plan.svg)" = 1

cat > backdrop <<END
units m
allowance 0
piece Backdrop
  grain 0,0 1,0
  line -20,-10 20,-9 20,10 -20,9
END
"$PROGRAM" backdrop --width 20m --out plan.svg > out
grep -F 'Buy 40.0 m' out

# The most halves on the fold, and a half that opens out to 80 m.
sed 's/grain/fold/' patches > halves
"$PROGRAM" halves --width 1m --folded --out plan.svg > out
grep -F 'Folded: 2000000 mm. Opened out: 0 mm.' out
test "$(grep -c '>on fold<' plan.svg)" = 20000

cat >> backdrop <<END
  fold 20,-9 20,10
piece Curtain
  allowance 0.01
  fold -20,0 20,0
  line -20,0 -20,9.99 20,9 20,0
END
"$PROGRAM" backdrop --width 20m --folded --out plan.svg > out
grep -F 'Folded: 40020 mm. Opened out: 80000 mm.' out
