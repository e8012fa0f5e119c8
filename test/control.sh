#!/bin/sh
# Runs the control system for 100 million turns. The digest covers whose each turn was and when, and
# comes from the first, untuned scheduler.
set -e
mkdir -p tmp
stet build bench/control/main.stet -o tmp/control-test
tmp/control-test > tmp/control-test.txt
diff - tmp/control-test.txt <<END
100000002 turns in 165852716 ticks, digest 4759156875090170406
  11373315 readings, 842512 timeouts
END
