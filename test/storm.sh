#!/bin/sh
# Runs the built program, $PROGRAM, through a storm of losses, and checks its sums against awk's,
# from the samples in its trace.
set -eu

cat > storm <<'END'
antennas 16
workers 6 feeds 12
workers 2 feeds 6 pairs 10
intervals 12
samples 8
crash worker 0 in 2
crash worker 3 in 5 before subscribe
lose in 2..10 chance 35
lose roll-call to worker 1 in 4..6
END

"$PROGRAM" --trace storm > out
awk '
  function fail(why) { print why ": " $0; failed = 1; exit 1 }
  $2 == "samples]" {
    now = substr($1, 2)
    for (at = 0; at < 8; at++) sample[now, $4, at] = $(9 + at)
    if (++feeds[now, $7] > ($7 + 0 < 6 ? 12 : 6)) fail("too many feeds")
  }
  $1 == "interval" { now = $2 + 0 }
  $2 == "=" || $2 == "gap:" { lines++; if (seen[now, $1]++) fail("listed twice") }
  $2 == "gap:" { gaps++; if (now > 10) fail("a gap after the storm") }
  $2 == "=" {
    split($1, ends, "-")
    sum = 0
    for (at = 0; at < 8; at++) sum += sample[now, ends[1], at] * sample[now, ends[2], at]
    if (sum != $3) fail("expected " sum)
  }
  END { if (!failed && (lines != 12 * 120 || !gaps)) fail(lines " pairs and " gaps " gaps") }
' out

# The same script gives the same run.
"$PROGRAM" --trace < storm | cmp - out
