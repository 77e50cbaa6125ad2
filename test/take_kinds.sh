#!/bin/sh
# No take may cost time for each of the other items in its cell, wherever they lie, whatever they're
# called and whenever they appear. Each world has 200,000 items in one cell, and as many takes. This
# takes a few seconds, and any one of them would take about a minute or more if it did.
set -eu
. "$(dirname "$0")/open_map.sh"

count=200000

# Ann stands at 0,0. $1 gives the nth item's line and $2 her nth take, in awk. Each of her takes has
# to be logged as $3.
check() {
  open_map 1000 500 500 AB > kind.world
  awk -v count=$count 'BEGIN {
    print "character ann at 0,0"
    for (n = 1; n <= count; n++) print "item " '"$1"'
    printf "route ann"
    for (n = 1; n <= count; n++) printf " take %s", '"$2"'
    print ""
  }' >> kind.world

  timeout 30 "$PROGRAM" kind.world --ticks $count > out || { echo "slow or failed: $*"; exit 1; }
  [ "$(grep -c " A  ann $3 " out)" = $count ] || { echo "wrong log: $*"; exit 1; }
}

# A herb grows back in every tick, with its lines in either order.
check '"herb at 0,0 from " n' '"herb"' 'picks up'
check '"herb at 0,0 from " count + 1 - n' '"herb"' 'picks up'

# They all lie there from the start, with one name or with many.
check '"herb at 0,0"' '"herb"' 'picks up'
check '"herb" n " at 0,0"' '"herb" n' 'picks up'

# The herbs are all still to appear, or all on other tiles.
check '"herb at 0,0 from " count + n' '"herb"' 'finds no'
check '"herb at " n % 500 "," int(n / 500)' '"herb"' 'finds no'
