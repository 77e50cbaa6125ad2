#!/bin/sh
# A takes over a million cells from B, which stays down, and keeps giving one back to C. That
# mustn't cost time for each cell that's owed to B. This takes a few seconds, and would take about a
# minute if it did.
set -eu
. "$(dirname "$0")/open_map.sh"

# B has all but the first two cells.
open_map 1000 1000 1 B | awk '/^owners/ && ++row == 1 { sub(/BB/, "AC") } 1' > debts.world
awk 'BEGIN {
  print "takeover after 1\ncharacter cy at 1,0\ncrash B at 1 for 999999"
  for (n = 1; n <= 14000; n++) print "crash C at " n * 5 " for 2"
}' >> debts.world

timeout 30 "$PROGRAM" debts.world --ticks 70005 > out
[ "$(grep -c ' hands cell 1,0, cy \[\] to C: it is back$' out)" = 14000 ]
