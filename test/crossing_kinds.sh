#!/bin/sh
# No kind of crossing may cost time for each of a server's cells, or for each step of a route. Each
# kind happens thousands of times on a map of a million cells, among routes of 400,000 words. This
# takes a few seconds, and any one of them would take about a minute or more if it did.
set -eu
. "$(dirname "$0")/open_map.sh"

# A has the left half and B the right, apart from one cell of C's in the last row.
open_map 1000 1000 1 AB | awk '/^owners/ && ++row == 1000 { sub(/B/, "C") } 1' > map

# Runs the map with the lines on standard input, and expects 5,000 crossings that end in $1.
# Every route is written out again and again, until it's long enough.
check() {
  awk '/^route/ {
    printf "route %s", $2
    for (words = 0; words < 400000; words += NF - 2) for (i = 3; i <= NF; i++) printf " %s", $i
    $0 = ""
  } 1' | cat map - > kind.world
  timeout 30 "$PROGRAM" kind.world --ticks 100000 > out || { echo "slow or failed: $1"; exit 1; }
  count=$(grep -c " hands .*\].*: $1\$" out)
  [ "$count" -ge 5000 ] || { echo "only $count crossings: $1"; exit 1; }
}

check 'past the margin' <<END
character ann at 497,0
route ann 502,0 497,0
END

check 'to pick something up' <<END
margin 0
character ann at 499,0
route ann 500,0 take herb 499,0 take herb
END

# Bob walks back to B after each fight.
awk 'BEGIN {
  print "character ann at 499,0 health 99999\ncharacter bob at 503,0 health 99999"
  print "route bob 501,0 wait 2 503,0"
  for (n = 0; n < 10000; n++) print "fight ann bob at " 1 + n * 10 " for 1"
}' | check 'to join a fight'

# The two walk side by side, so each cell that's given away soon has its walker back on A.
awk 'BEGIN {
  print "crowd 1\nmargin 0\ncharacter ann at 0,0\ncharacter bob at 0,1"
  for (y = 0; y < 400; y += 4) {
    ann = ann " 400," y " 400," y + 2 " 0," y + 2 " 0," y + 4
    bob = bob " 400," y + 1 " 400," y + 3 " 0," y + 3 " 0," y + 5
  }
  print "route ann" ann "\nroute bob" bob
}' | check 'to spread a crowd'

awk 'BEGIN {
  print "takeover after 1\ncharacter cy at 500,999\nroute cy take herb"
  for (n = 1; n <= 9000; n++) print "crash C at " n * 10 " for 3"
}' | check 'it is back'
