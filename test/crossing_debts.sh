#!/bin/sh
# A takes over a million cells from B, which stays down, and keeps giving one back to C. That
# mustn't cost time for each cell that's owed to B. This takes a few seconds, and would take about a
# minute if it did.
set -eu

awk 'BEGIN {
  for (x = 0; x < 1000; x++) { row = row "."; owners = owners "B" }
  for (y = 0; y < 1000; y++) print "terrain " row "\nowners " (y ? owners : "AC" substr(owners, 3))
  print "takeover after 1\ncharacter cy at 1,0\ncrash B at 1 for 999999"
  for (n = 1; n <= 14000; n++) print "crash C at " n * 5 " for 2"
}' > debts.world

timeout 30 "$PROGRAM" debts.world --ticks 70005 > out
[ "$(grep -c ' hands cell 1,0, cy \[\] to C: it is back$' out)" = 14000 ]
