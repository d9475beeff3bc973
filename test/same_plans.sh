#!/bin/sh
# The same pattern and options always give the same plan, on any number of cores. Each line below
# has the checksum of what the program printed and drew before it was tuned, or for a folded plan,
# before it cut two at a time.
set -eu
examples="$(dirname "$0")/../examples"

while read -r expected pattern options; do
  for cores in 1 2 4; do
    STET_CORES=$cores "$PROGRAM" "$examples/$pattern.txt" $options --out plan.svg > out
    found=$(cat out plan.svg | cksum | cut -d ' ' -f 1)
    if [ "$found" != "$expected" ]; then
      echo "$pattern $options gave another plan with STET_CORES=$cores"
      exit 1
    fi
  done
done <<END
2729155516 shirt-dress --width 140cm
1783048913 shirt-dress --width 112cm --nap
1312305164 shirt-dress --width 150cm --trials 0
2056566534 trouser-suit --width 150cm
1247780324 trouser-suit --width 45in --nap --trials 3000000
1255915909 bias-gown --width 112cm
81502173 bias-gown --width 150cm --nap
1555871872 duffle-coat --width 54in --nap
2655806766 duffle-coat --width 20m --trials 100000
3142419438 tea-dress --width 140cm --folded
829364667 tea-dress --width 90cm --folded --nap
2972247234 trouser-suit --width 70cm --folded
END
