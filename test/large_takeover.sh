#!/bin/sh
# Takes over half a million cells and gives them back. A tick mustn't cost time or memory for each
# of them, while they're owed or while their parcel is held up. This takes a few seconds, and would
# take minutes if it did.
set -eu
. "$(dirname "$0")/open_map.sh"

open_map 1000 1000 1 AB > cells.world
awk 'BEGIN {
  for (y = 0; y < 1000; y++) for (x = 500; x < 1000; x += 5) print "item herb at " x "," y
  print "character bob at 999,999 carrying key\nroute bob wait 50000 995,999 take herb"
  print "takeover after 3\ncrash B at 10 for 30000\ncut A B at 30011 for 20000"
}' >> cells.world

timeout 30 "$PROGRAM" cells.world --ticks 80000 > out
grep -q '^  13 A  takes over cell 500,0, .*, cell 999,999, bob \[key\] from B$' out
grep -q '^30011 A  hands cell 500,0, .*, cell 999,999, bob \[key\] to B: it is back$' out
grep -q '^50012 B  takes cell 500,0, ' out
grep -qF 'Server B: 500,000 cells' out
grep -qF '  bob [key herb] at 995,999' out
