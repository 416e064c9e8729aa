#!/bin/sh
# Searches one plant at three lengths of tick, from a timing that doesn't equalize.
set -eu

plant=$(dirname "$0")/cases/short-ticks.json

# Takes a tick in seconds and in milliseconds, and expects the output within 4,000 timings.
expect_found() {
  sed -e "s/\"tick_seconds\": 0.001/\"tick_seconds\": $1/" \
    -e "s/\"timing\": {[^}]*}/\"timing\": $(timing "$2" 31500 19000 0)/" \
    -e "s/\"shortest\": {[^}]*}/\"shortest\": $(timing "$2" 5000 0 0)/" \
    -e "s/\"longest\": {[^}]*}/\"longest\": $(timing "$2" 60000 40000 10000)/" \
    "$plant" > plant.json
  code=0
  "$PROGRAM" search plant.json > out || code=$?
  cat out
  [ "$code" = 1 ]
  grep -A 1 '^Best timing' out | grep -q 'Most output: 138.2 L/min'
  [ "$(sed -n 's/  Timings tried: //p' out)" -le 4000 ]
}

timing() {
  echo "{\"vent\": $(($2 / $1)), \"purge\": $(($3 / $1)), \"equalize\": $(($4 / $1))}"
}

code=0
"$PROGRAM" check "$plant" > out || code=$?
diff "${plant%.json}.out" out
[ "$code" = 1 ]

expect_found 0.5 500
expect_found 0.01 10
expect_found 0.001 1
