#!/bin/sh
# Plans each example on three widths, with and without a nap: 30 plans. To compare two builds:
#
#     stet profile tmp/old tmp/main --command 'sh bench/load.sh 1000000'
set -eu
trials=$1
for pattern in "$(dirname "$0")"/../examples/*.txt; do
  for width in 112cm 137cm 150cm; do
    for nap in "" --nap; do
      "$PROGRAM" "$pattern" --width $width $nap --trials "$trials" --out "${OUT:-tmp/plan.svg}"
    done
  done
done
