#!/bin/sh
# Forty characters keep crossing a border among a million cells. This takes a few seconds, and would
# take minutes if a crossing cost time for each cell.
set -eu
. "$(dirname "$0")/open_map.sh"

# Prints the world, with cells that are $1 tiles wide and high.
world() {
  open_map 1000 1000 "$1" AB
  awk 'BEGIN {
    print "crowd 99"
    for (n = 0; n < 40; n++) {
      print "character c" n " at " 490 - n "," n "\nroute c" n " 510," n " " 490 - n "," n " repeat"
    }
  }'
}

for side in 20 1; do
  world $side > cross.world
  timeout 30 "$PROGRAM" cross.world --ticks 30000 > out
  sed '/^Tick/,$d' out > log$side
done

cmp log20 log1
[ "$(grep -c ' hands ' log1)" = 33463 ]
