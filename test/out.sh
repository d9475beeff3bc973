#!/bin/sh
# Gives the built program, $PROGRAM, the kinds of --out that a simulated disk doesn't have.
set -eu
examples="$(dirname "$0")/../examples"
plan() { "$PROGRAM" "$examples/tea-dress.txt" --width 140cm "$@"; }
cp "$examples/duffle-coat.txt" coat.txt

# Devices take the drawing, and a stream that goes to a file adds to it.
plan --trials 0 --out /dev/null | grep '^Buy'
plan --trials 0 --out /dev/stdout | grep -c '^<svg'
echo earlier > log
plan --trials 0 --out /dev/stdout >> log
plan --trials 0 --out /dev/stderr 2>> log
test "$(head -n 1 log)" = earlier
test "$(grep -c '^<svg' log)" = 2

# A pattern is safe under any name. The refusal comes before the search, which would take hours.
ln -s coat.txt soft.svg
ln coat.txt hard.svg
for out in coat.txt soft.svg hard.svg /dev/stdin; do
  code=0
  plan --trials 1000000000000 --out $out < coat.txt > printed 2> err || code=$?
  test "$code" = 2
  test ! -s printed
  grep -F "would replace $out" err
done
cmp coat.txt "$examples/duffle-coat.txt"

# So is one that's saved once the run has begun, however far that has got.
export STET_CORES=1
plan --trials 10000000 --out new.txt > printed 2> err &
sleep 0.1
cp coat.txt new.txt
wait $! || grep -F 'would replace new.txt' err
cmp new.txt coat.txt
