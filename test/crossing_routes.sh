#!/bin/sh
# Twenty characters with routes of 50,000 steps keep crossing a border. This takes a few seconds,
# and would take minutes if a crossing cost time for each step.
set -eu

# Prints the world, with routes that name every tile of $1 laps.
world() {
  awk -v laps="$1" 'BEGIN {
    for (y = 0; y < 20; y++) print "terrain ........................................"
    print "cell 20 by 20\nowners AB\ncrowd 99"
    for (n = 0; n < 20; n++) {
      printf "character c%d at 15,%d\nroute c%d", n, n, n
      for (lap = 0; lap < laps; lap++) {
        for (x = -9; x <= 10; x++) printf " %d,%d", 25 - (x < 0 ? -x : x), n
      }
      print " repeat"
    }
  }'
}

for laps in 1 2500; do
  world $laps > long.world
  timeout 30 "$PROGRAM" long.world --ticks 50000 > out$laps
done

cmp out1 out2500
[ "$(grep -c ' hands ' out1)" = 100000 ]
