#!/bin/sh
# Gives a mark for the most cells and the largest demand, on the finest meter and the coarsest.
set -eu

example=$(dirname "$0")/../examples/district-hospital.json

# Checks the plant with this spacing of marks, and expects a shortfall with this line.
expect_line() {
  sed -e "1a\\
\"flowmeter\": {\"l_per_min_per_mark\": $1}," \
    -e 's/"cells": 12/"cells": 40/' \
    -e 's/"l_per_min": 500/"l_per_min": 10000000/' \
    "$example" > plant.json
  code=0
  "$PROGRAM" check plant.json > out || code=$?
  cat out
  [ "$code" = 1 ]
  grep -qxF "  Flowmeter: $2" out
}

expect_line 0.1 'set 605.0 L/min at 95.09% oxygen and 4.20 bar gauge, which is 9999395.0 L/min short'
expect_line 10000000 'no mark will do, so use a finer meter'
