#!/bin/sh
# Forty characters keep crossing a border among a million cells. This takes a few seconds, and would
# take minutes if a crossing cost time for each cell.
set -eu

# Prints the world, with cells that are $1 tiles wide and high.
world() {
  awk -v side="$1" 'BEGIN {
    for (x = 0; x < 1000; x++) row = row "."
    for (x = 0; x < 1000; x += side) owners = owners (x < 500 ? "A" : "B")
    for (y = 0; y < 1000; y++) print "terrain " row
    for (y = 0; y < 1000; y += side) print "owners " owners
    print "cell " side " by " side "\ncrowd 99"
    for (n = 0; n < 40; n++) {
      print "character c" n " at " 490 - n "," n "\nroute c" n " 510," n " " 490 - n "," n " repeat"
    }
  }'
}

for side in 20 1; do
  world $side > cross.world
  timeout 30 "$PROGRAM" cross.world --ticks 30000 > out
  sed '/^Tick/,$d' out > log$side
done

cmp log20 log1
[ "$(grep -c ' hands ' log1)" = 33463 ]
