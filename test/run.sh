#!/bin/sh
# Runs the built program, $PROGRAM, on the examples.
set -e
project=$(dirname "$0")/..

expect_report() {
  code=0
  "$PROGRAM" "$project/examples/$1.json" --tables "$project/examples/tables.json" > out || code=$?
  diff "$project/test/golden/$1.txt" out
  [ "$code" = "$2" ] || { echo "$1: expected exit code $2, but got $code"; exit 1; }
}

expect_report ridge-road 1
expect_report ridge-road-mended 0

# A report that was lost doesn't count as a pass.
if [ -w /dev/full ]; then
  code=0
  "$PROGRAM" "$project/examples/ridge-road-mended.json" -t "$project/examples/tables.json" \
    > /dev/full 2> err || code=$?
  [ "$code" = 3 ]
  grep -q 'the report is incomplete' err
fi
