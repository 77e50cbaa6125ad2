#!/bin/sh
# A million items appear, at 30,000 different ticks, while half of them are taken over and given
# back. A tick mustn't cost time for each of them. This takes a few seconds, and would take minutes
# if it did.
set -eu
. "$(dirname "$0")/open_map.sh"

open_map 1000 1000 20 AB > late.world
awk 'BEGIN {
  print "takeover after 3\ncrash B at 100 for 5000"
  for (y = 0; y < 1000; y++) for (x = 0; x < 1000; x++) {
    print "item herb at " x "," y " from " (1 + x + y % 30 * 1000)
  }
  print "character ann at 499,9\nroute ann wait 9497 500,9 take herb take herb take herb take herb"
}' >> late.world

timeout 60 "$PROGRAM" late.world --ticks 15000 > out

# The herb at 500,9 is from tick 9501.
grep -q '^9500 A  ann finds no herb$' out
grep -q '^9501 A  hands ann \[\] to B: to pick something up$' out
grep -q '^9502 B  ann picks up herb$' out
grep -q '^9503 B  ann finds no herb$' out

# Of every 30 rows, the first 15 have appeared.
[ "$(tr -cd '*' < out | wc -c)" -eq $((33 * 15000 + 10000 - 1)) ]
