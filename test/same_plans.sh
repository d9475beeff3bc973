#!/bin/sh
# The same pattern and options always give the same plan, on any number of cores. Each line below
# has the checksum of what the program prints and draws.
set -eu
examples="$(dirname "$0")/../examples"

while read -r expected pattern options; do
  for cores in 1 2 4; do
    STET_CORES=$cores "$PROGRAM" "$examples/$pattern.txt" $options --out plan.svg > out
    found=$(cat out plan.svg | cksum | cut -d ' ' -f 1)
    if [ "$found" != "$expected" ]; then
      echo "$pattern $options gave another plan with STET_CORES=$cores"
      exit 1
    fi
  done
done <<END
802854215 shirt-dress --width 140cm
1915058279 shirt-dress --width 112cm --nap
1469987223 shirt-dress --width 150cm --trials 0
3009051864 trouser-suit --width 150cm
3291064560 trouser-suit --width 45in --nap --trials 3000000
226819958 bias-gown --width 112cm
1629541481 bias-gown --width 150cm --nap
3315151425 duffle-coat --width 54in --nap
1133272174 duffle-coat --width 20m --trials 100000
704142942 tea-dress --width 140cm --folded
2346275533 tea-dress --width 90cm --folded --nap
3921082666 trouser-suit --width 70cm --folded
END
