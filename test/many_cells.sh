#!/bin/sh
# A tick in which no cell changes hands mustn't cost time or memory for each cell of the map. This
# takes about a second, and would take minutes if it did.
set -eu
. "$(dirname "$0")/open_map.sh"

open_map 1000 1000 1 AB > cells.world
cat >> cells.world <<END
character ann at 499,0
route ann 501,0 498,0 repeat
character bob at 0,999
route bob 999,999
END

timeout 30 "$PROGRAM" cells.world --ticks 30000 --delay 4 > out
grep -qF '  bob [] at 999,999' out
