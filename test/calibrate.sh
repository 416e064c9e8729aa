#!/bin/sh
# Calibrates the example to the readings in README.md, over every pair that a range can have.
set -eu

here=$(dirname "$0")
timing='"timing": {"vent": 50, "purge": 40, "equalize": 8}'
{
  cat <<END
{
  "calibration": {
    "least": {"cells": 1, "working_percent": 1},
    "most": {"cells": 40, "working_percent": 100},
    "readings": [
      {$timing, "l_per_min": 300, "purity_percent": 93.7, "bar_gauge": 5.6},
      {$timing, "l_per_min": 500, "purity_percent": 92.2, "bar_gauge": 5.1}
    ]
  },
END
  sed -e 1d -e 's/"years": .*/"years": [1, 5]/' "$here/../examples/district-hospital.json"
} > plant.json

code=0
"$PROGRAM" check plant.json > out || code=$?
diff "$here/cases/calibrated-check.out" out
[ "$code" = 1 ]
