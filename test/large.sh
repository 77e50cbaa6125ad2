#!/bin/sh
# Runs 26 servers and 5,000 characters on a map of a million tiles, over a rough network, and
# checks that every character comes out once, with what it carried.
set -eu
. "$(dirname "$0")/open_map.sh"

open_map 1040 1000 20 ABCDEFGHIJKLMNOPQRSTUVWXYZ > large.world
awk 'BEGIN {
  print "crowd 200"
  for (n = 0; n < 5000; n++) {
    pair = int(n / 2)
    x = pair * 37 % 1040
    y = pair * 91 % 1000
    print "character c" n " at " x "," y " health 500 carrying gem" n
    print "route c" n " " (400 + pair % 200) "," (400 + pair % 170) " " x "," y " repeat"
    if (n % 10 == 1) print "fight c" n " c" (n - 1) " at " (1 + n % 100) " for 80 running"
  }
}' >> large.world

"$PROGRAM" large.world --ticks 300 --delay 4 --loss 20 --duplication 10 --crashes 1 > out

grep -q 'to spread a crowd' out
sed -n 's/^  c\([0-9]*\) \[gem\1\] at .*/\1/p' out | sort -n > found
seq 0 4999 | diff - found

# The same again, with each crash of more than a few ticks ending in a takeover.
echo 'takeover after 3' >> large.world
"$PROGRAM" large.world --ticks 300 --delay 4 --loss 20 --duplication 10 --crashes 1 > out

grep -q 'takes over' out
grep -q 'it is back' out
sed -n 's/^  c\([0-9]*\) \[gem\1\] at .*/\1/p' out | sort -n > found
seq 0 4999 | diff - found
