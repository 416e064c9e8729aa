#!/bin/sh
# Runs the built program's search on the example, at every age. It starts in an empty folder.
set -eu

top=$(dirname "$0")/..
"$PROGRAM" search "$top/examples/district-hospital.json" > out
diff "$top/test/search.out" out
