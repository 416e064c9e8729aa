#!/bin/sh
# Runs the built program, $PROGRAM, on the example plant. It starts in an empty folder.
set -eu

here=$(dirname "$0")
example=$here/../examples/district-hospital.json

# Runs the program, saves what it prints in the files out and err, and checks its exit code.
expect_exit() {
  expected_code=$1
  shift
  code=0
  "$PROGRAM" "$@" > out 2> err || code=$?
  if [ "$code" != "$expected_code" ]; then
    echo "$*: expected exit code $expected_code, but got $code: $(cat err)"
    exit 1
  fi
}

expect_exit 1 check "$example"
diff "$here/check.out" out

# Each age is a search of its own, so all but the last are left to slow/example.sh.
sed 's/"years": .*/"years": [10]/' "$example" > last-age.json
expect_exit 0 search last-age.json
grep -v '^      [135]  ' "$here/search.out" | diff - out

expect_exit 2 check missing.json
grep -q 'no such file or folder' err

# A report that's lost mustn't pass for a verdict.
if [ -c /dev/full ]; then
  code=0
  "$PROGRAM" check "$example" > /dev/full 2> err || code=$?
  [ "$code" = 3 ]
  grep -q 'the report was lost' err
fi

expect_exit 0 --help
grep -q usage out
