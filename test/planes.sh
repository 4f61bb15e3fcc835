#!/bin/sh
# Runs the built program, $PROGRAM, on large planes whose workers have no feed to spare.
set -eu

# Each antenna is a point, so each worker has all the pairs on one line.
fills() {
  antennas=$1 workers=$2 feeds=$3
  pairs=$((feeds * (feeds - 1) / 2))
  echo "interval 1: $((antennas * (antennas - 1) / 2)) sums, 0 gaps" > expected
  for worker in $(seq 0 $((workers - 1))); do
    echo "  worker $worker: $pairs pairs ($pairs new), $feeds feeds"
  done >> expected
  printf 'antennas %s\nworkers %s feeds %s\nsamples 1\n' "$@" | "$PROGRAM" --brief > out
  cmp -s out expected || { echo "$antennas antennas: $(head -n 1 out)"; exit 1; }
}

fills 169 182 13
fills 183 183 14
fills 256 272 16
