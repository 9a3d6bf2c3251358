#!/bin/sh
# The built program exits with 3, and says why, however its output is lost.
set -eu

expect_lost() {
  test "$(cat status)" = 3
  grep -q '^sharedlog: output was lost: ' errors
}

run() {
  status=0
  "$PROGRAM" "$@" 2> errors || status=$?
  echo "$status" > status
}

# Its reader leaves early. The report is far longer than a pipe holds.
run --lines 20000 | head -n 1 > /dev/null
expect_lost

# The disk is full.
if [ -w /dev/full ]; then
  run > /dev/full
  expect_lost
  run --help > /dev/full
  expect_lost
fi
