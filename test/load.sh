#!/bin/sh
# Runs the benchmark, and checks that ten million turns among 300 tasks take only seconds.
set -e
mkdir -p tmp
stet build bench/main.stet -o tmp/load-test
tmp/load-test > tmp/load-test.txt
cat tmp/load-test.txt
for load in calm one_lock contention; do
  ms=$(sed -n "s/^$load: 10000000 turns in \([0-9]*\) ms$/\1/p" tmp/load-test.txt)
  [ "$ms" -lt 10000 ]
done
