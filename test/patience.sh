#!/bin/sh
# Runs the built program, $PROGRAM, on a large array whose links fail and then come back.
set -eu

cat > faults <<'END'
antennas 256
workers 57 feeds 48
intervals 6
patience 2
lose from worker 2 to collector in 1..4
lose samples to worker 20 in 1..4
lose from antenna 7 in 1..4
END

"$PROGRAM" faults > out

# Once the links are bad, the only gaps are the dead antenna's 255 pairs.
grep -qx 'interval 3: 32385 sums, 255 gaps' out
grep -qx 'interval 4: 32385 sums, 255 gaps' out
grep -qx 'interval 5: 32640 sums, 0 gaps' out
grep -qx 'interval 6: 32640 sums, 0 gaps' out

awk '
  function fail(why) { print why ": " $0; exit 1 }
  $1 == "interval" { now = $2 + 0 }
  match($0, /[0-9]+ feeds/) && substr($0, RSTART, RLENGTH) + 0 > 48 { fail("too many feeds") }
  /bad links/ && (now < 3 || now > 5) { fail("a bad link at the wrong time") }
  $1 == "worker" && $2 == "2:" && now == 5 && !/collector$/ { fail("a hidden fault") }
  $1 == "worker" && $2 == "2:" && now > 4 && $3 != 0 { fail("pairs moved back") }
  $2 == "gap:" && now > 2 && $1 !~ /^7-|-7$/ { fail("a gap that could have been summed") }
  $2 == "=" && now == 1 { first[$1] = $6 }
  $2 == "=" && $1 in first && first[$1] != $6 { fail("a sound pair moved") }
' out
