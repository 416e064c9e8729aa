#!/bin/sh
# Runs the built program on the most cells, the largest demand and the widest range that it allows.
set -eu

most='"vent": 1000000000, "purge": 1000000000, "equalize": 1000000000'
sed -e 's/"cells": 12/"cells": 40/' \
  -e 's/"l_per_min": 500/"l_per_min": 10000000/' \
  -e "s/\"vent\": 120, \"purge\": 80, \"equalize\": 20/$most/" \
  -e 's/"years": .*/"years": []/' \
  "$(dirname "$0")/../examples/district-hospital.json" > largest.json

code=0
"$PROGRAM" search largest.json > out || code=$?
cat out
[ "$code" = 1 ]
grep -q 'Best timing: vent 80, purge 12, equalize 11' out
grep -q 'SHORTFALL of 9998935.6 L/min. Draw no more than 1064.4 L/min' out

# A cycle that lasts for decades gets no quote.
sed "s/\"vent\": 50, \"purge\": 40, \"equalize\": 8/$most/" largest.json > longest.json
code=0
"$PROGRAM" check longest.json > out || code=$?
cat out
[ "$code" = 1 ]
grep -q 'Most output: none' out
