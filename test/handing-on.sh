#!/bin/sh
# Runs the built program, $PROGRAM, on workers whose pair limits leave almost no room, so that each
# stuck pair can move only once another has.
set -eu

# Runs these lines within so many seconds of processor time, which other load doesn't add to.
run() {
  seconds=$1
  shift
  printf '%s\n' "$@" 'intervals 2' 'patience 1' > script
  (ulimit -t "$seconds"; "$PROGRAM" --brief script > out) || { echo "too slow: $*"; exit 1; }
  grep -q '^interval 2: ' out
}

run 60 'antennas 512' 'workers 13 feeds 256 pairs 10063' 'lose samples chance 5'
run 60 'antennas 256' 'workers 31 feeds 128 pairs 1053' 'lose samples chance 5'

# Whatever the array and the losses, tight pair limits cost little more than none do.
tight() {
  antennas=$1 workers=$2 feeds=$3 spare=$4
  shift 4
  times > before
  run 60 "antennas $antennas" "workers $workers feeds $feeds" "$@"
  times > after
  loose=$(awk -F '[ms]' 'FNR == 2 { t = 60 * $1 + $2 - t } END { print int(t) + 1 }' before after)
  pairs=$(((antennas * (antennas - 1) / 2 + workers - 1) / workers + spare))
  run $((10 * loose)) "antennas $antennas" "workers $workers feeds $feeds pairs $pairs" "$@"
}

for spare in 0 3; do
  for chance in 1 30; do
    tight 384 7 384 "$spare" "lose samples chance $chance"
    tight 256 20 90 "$spare" "lose samples chance $chance"
  done
done

# Stuck pairs wait beside orphans, and with a worker that can't report.
tight 320 13 110 0 'lose samples chance 5' 'workers 1 feeds 20' 'crash worker 0 in 1'
tight 320 13 200 0 'lose samples chance 5' 'lose report from worker 3'
