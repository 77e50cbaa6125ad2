#!/bin/sh
# Two hundred characters gather among a million herbs in four cells. This takes a few seconds, and
# would take minutes if a take cost time for each item in its cell.
set -eu
. "$(dirname "$0")/open_map.sh"

# Prints the world, with cells that are $1 tiles wide and high.
world() {
  open_map 1000 1000 "$1" AB
  awk 'BEGIN {
    print "crowd 999"
    for (y = 0; y < 1000; y++) for (x = 0; x < 1000; x++) print "item herb at " x "," y
    for (n = 0; n < 200; n++) {
      printf "character c%d at 0,%d\nroute c%d", n, n * 5, n
      for (x = 1; x < 500; x++) printf " %d,%d take herb", x, n * 5
      print ""
    }
  }'
}

for side in 20 500; do
  world $side > gather.world
  timeout 30 "$PROGRAM" gather.world --ticks 1000 > out
  sed '/^Tick/,$d' out > log$side
done

cmp log20 log500
[ "$(grep -c ' picks up herb$' log500)" = $((200 * 499)) ]
