#!/bin/sh
# Runs the built program, $PROGRAM, on the example pattern. It starts in an empty folder.
set -eu
pattern="$(dirname "$0")/../examples/shirt-dress.txt"

"$PROGRAM" "$pattern" --width 140cm --out plan.svg > out
grep '^Buy [0-9]\.[0-9] m' out
grep 'has 21 pieces' out

code=0
"$PROGRAM" "$pattern" --width 40cm --out plan.svg 2> err || code=$?
test "$code" = 1
grep 'Bodice back needs' err
