#!/bin/sh
# Telling peers of a million items mustn't cost time or memory for each of them, in a quiet tick or
# in one with a pickup. This takes a few seconds, and would take minutes if it did.
set -eu
. "$(dirname "$0")/open_map.sh"

open_map 1000 1000 20 AB > items.world
awk 'BEGIN {
  print "crowd 99"
  for (y = 0; y < 1000; y++) for (x = 0; x < 1000; x++) print "item herb at " x "," y
  print "character ann at 499,999\nroute ann take herb 500,999 take herb 499,999 repeat"
  for (n = 0; n < 20; n++) {
    printf "character c%d at 0,%d\nroute c%d wait %d", n, n, n, 1 + 1000 * n
    for (x = 1; x < 500; x++) printf " %d,%d take herb", x, n
    print ""
  }
}' >> items.world

timeout 30 "$PROGRAM" items.world --ticks 30000 --delay 4 > out
[ "$(grep -c ' picks up herb' out)" = $((20 * 499 + 2)) ]
[ "$(grep -c ' hands ' out)" = 1 ]
