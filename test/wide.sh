#!/bin/sh
# Searches wide ranges on two plants that pass only near one timing, which is the one in their files.
set -eu

cases=$(dirname "$0")/cases

# Starts from a poor timing, and expects the demand to be met, with at least this output.
expect_found() {
  "$PROGRAM" check "$cases/$1.json" > out
  diff "$cases/$1.out" out

  sed 's/"timing": {[^}]*}/"timing": {"vent": 50, "purge": 40, "equalize": 8}/' \
    "$cases/$1.json" > plant.json
  code=0
  "$PROGRAM" search plant.json > out || code=$?
  cat out
  [ "$code" = 0 ]
  grep -q 'Entered timing: vent 50, purge 40, equalize 8' out
  awk -v least="$2" '/^Best timing/ { getline; most = $3 + 0 } END { exit most < least }' out
}

expect_found no-equalize 62.1
expect_found short-vent 31.2
