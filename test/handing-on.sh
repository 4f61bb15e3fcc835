#!/bin/sh
# Runs the built program, $PROGRAM, on workers whose pair limits leave almost no room, so that each
# stuck pair can move only once another has.
set -eu

# Each run takes a few seconds. The limit is on processor time, which other load doesn't add to.
run() {
  printf '%s\n' "$@" 'intervals 2' 'patience 1' > script
  (ulimit -t 60; "$PROGRAM" --brief script > out) || { echo "failed or too slow: $*"; exit 1; }
  grep -q '^interval 2: ' out
}

run 'antennas 512' 'workers 13 feeds 256 pairs 10063' 'lose samples chance 5'
run 'antennas 256' 'workers 31 feeds 128 pairs 1053' 'lose samples chance 5'
