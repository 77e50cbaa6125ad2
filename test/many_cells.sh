#!/bin/sh
# A tick in which no cell changes hands mustn't cost time or memory for each cell of the map. This
# takes about a second, and would take minutes if it did.
set -eu

awk 'BEGIN {
  for (x = 0; x < 1000; x++) { row = row "."; owners = owners (x < 500 ? "A" : "B") }
  for (y = 0; y < 1000; y++) print "terrain " row "\nowners " owners
  print "character ann at 499,0\nroute ann 501,0 498,0 repeat"
  print "character bob at 0,999\nroute bob 999,999"
}' > cells.world

timeout 30 "$PROGRAM" cells.world --ticks 30000 --delay 4 > out
grep -qF '  bob [] at 999,999' out
