#!/bin/sh
# Twenty characters with routes of 50,000 steps keep crossing a border. This takes a few seconds,
# and would take minutes if a crossing cost time for each step.
set -eu
. "$(dirname "$0")/open_map.sh"

# Prints the world, with routes that name every tile of $1 laps.
world() {
  open_map 40 20 20 AB
  awk -v laps="$1" 'BEGIN {
    print "crowd 99"
    for (n = 0; n < 20; n++) {
      printf "character c%d at 15,%d\nroute c%d", n, n, n
      for (lap = 0; lap < laps; lap++) {
        for (x = -9; x <= 10; x++) printf " %d,%d", 25 - (x < 0 ? -x : x), n
      }
      print " repeat"
    }
  }'
}

for laps in 1 2500; do
  world $laps > long.world
  timeout 30 "$PROGRAM" long.world --ticks 50000 > out$laps
done

cmp out1 out2500
[ "$(grep -c ' hands ' out1)" = 100000 ]
