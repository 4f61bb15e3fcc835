#!/bin/sh
# Runs the built program, $PROGRAM, on an array the size of a real one.
set -eu

cat > large <<'END'
antennas 256
workers 57 feeds 48
intervals 4
samples 1024
crash worker 1 in 2
crash worker 30 in 2 before samples
lose roll-call in 3 chance 30
END

"$PROGRAM" large > out
grep -qx 'interval 1: 32640 sums, 0 gaps' out
grep -qx 'interval 3: 32640 sums, 0 gaps' out
grep -qx 'interval 4: 32640 sums, 0 gaps' out

# At first no worker needs more than 38 of the 256 feeds, and none ever exceeds its limit.
awk '
  $1 == "interval" { most = $2 == "1:" ? 38 : 48 }
  match($0, /[0-9]+ feeds/) && substr($0, RSTART, RLENGTH) + 0 > most { print; exit 1 }
' out
