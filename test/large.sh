#!/bin/sh
# Runs the built program, $PROGRAM, on an array the size of a real one.
set -eu

cat > large <<'END'
antennas 256
workers 57 feeds 48
intervals 4
samples 1024
crash worker 1 in 2
crash worker 30 in 2 before samples
lose roll-call in 3 chance 30
END

# Each antenna repeats seven values of its own, from the whole 16-bit range. Seven doesn't divide
# 1,024, so each interval has different sums.
awk 'BEGIN {
  state = 1
  for (antenna = 0; antenna < 256; antenna++) {
    line = "signal " antenna
    for (at = 0; at < 7; at++) {
      state = state * 16807 % 2147483647
      line = line " " (state % 65536 - 32768)
    }
    print line
  }
}' >> large

"$PROGRAM" large > out
grep -qx 'interval 1: 32640 sums, 0 gaps' out
grep -qx 'interval 3: 32640 sums, 0 gaps' out
grep -qx 'interval 4: 32640 sums, 0 gaps' out

# At first no worker needs more than 38 of the 256 feeds, and none ever exceeds its limit.
awk '
  $1 == "interval" { most = $2 == "1:" ? 38 : 48 }
  match($0, /[0-9]+ feeds/) && substr($0, RSTART, RLENGTH) + 0 > most { print; exit 1 }
' out

# Each pair is listed once in each interval. Its sum is awk's, which is exact below 2^53, and it's a
# gap only in the interval in which its worker crashed.
awk '
  function fail(why) { print why ": " $0; failed = 1; exit 1 }
  $1 == "signal" { for (at = 0; at < 7; at++) value[$2, at] = $(3 + at) }
  $1 == "interval" {
    now = $2 + 0
    for (at = 0; at < 7; at++) times[at] = 0
    for (at = (now - 1) * 1024; at < now * 1024; at++) times[at % 7]++
  }
  $2 == "=" || $2 == "gap:" {
    lines++
    split($1, ends, "-")
    if (!(ends[1] + 0 < ends[2] + 0 && ends[2] + 0 < 256)) fail("not a pair")
    if (seen[now, $1]++) fail("listed twice")
    if (now == 1) crashes[$1] = $6 == 1 || $6 == 30
    if (($2 == "gap:") != (now == 2 && crashes[$1])) fail("a sum for a gap, or a gap for a sum")
  }
  $2 == "gap:" && $3 " " $4 != "not reported" { fail("the wrong reason") }
  $2 == "=" {
    sum = 0
    for (at = 0; at < 7; at++) sum += times[at] * value[ends[1], at] * value[ends[2], at]
    if (sum != $3) fail(sprintf("expected %.0f", sum))
  }
  END { if (!failed && lines != 4 * 32640) fail(lines " pairs") }
' large out
