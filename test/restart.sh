#!/bin/sh
# Runs the built program, $PROGRAM, on a large array whose crashed workers restart. Worker 30 can't
# stop its old feeds at first.
set -eu

cat > reboots <<'END'
antennas 256
workers 57 feeds 38
intervals 6
samples 1
crash worker 1 in 1
crash worker 2 in 1
crash worker 30 in 1
restart worker 30 in 3
restart worker 1 in 4
restart worker 2 in 5
lose unsubscribe from worker 30 in 3..4 chance 90
END

"$PROGRAM" --brief --trace reboots > out
grep -qx 'interval 2: 31768 sums, 872 gaps' out
grep -qx 'interval 5: 32640 sums, 0 gaps' out
grep -qx 'interval 6: 32640 sums, 0 gaps' out

# No worker is ever sent more feeds than its limit, counting those from before it crashed.
awk '$2 == "samples]" && ++feeds[$1, $7] > 38 { print "too many feeds: " $0; exit 1 }' out

# Until the first restart, it prints what it does with none.
grep -v '^restart' reboots | "$PROGRAM" --brief --trace | sed -n '/^\[3 /,$!p' > plain
sed -n '/^\[3 /,$!p' out | cmp - plain
