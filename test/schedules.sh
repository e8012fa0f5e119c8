#!/bin/sh
# Checks that a period of 0, a first release of -1 and a deadline of 0 each panic, and that the
# least numbers in range don't.
set -e
mkdir -p tmp
stet build tests/schedules/main.stet --dev -o tmp/schedules-test
tmp/schedules-test 1 0 1 | grep -q accepted
for numbers in "0 0 1" "1 -1 1" "1 0 0"; do
  tmp/schedules-test $numbers 2>&1 | grep -q "not a valid .*Ticks" || {
    echo "$numbers wasn't refused"
    exit 1
  }
done
