# Reviews

## 2027-01-07, at 7d5ec63
No wrong answer, lost data or panic was found. Three kinds of allowed input take minutes where seconds would do.

### What was tried
- 20,000 random worlds of 1,500 ticks through the built program, with up to 5 servers, margins from 0 to 5, crowds, fights, items that appear, crashes, cuts, takeovers and rough networks. Nobody was lost or stuck. Where no route repeats, the world came to rest with each `take` played once and no fight left due between two in reach. On a good network with no crowd, every cell went back too. An item's line changed no output before its tick.
- The edges of `from` and of the other numbers, keywords as names, CRLF, tabs, a byte order mark, text that isn't UTF-8, an empty file, a folder, a link, the program piped into itself, a full disk and a closed pipe.
- Large maps, many items, many cuts and long delays, and each case under "Limits" in README.md that's listed below.

### Bugs
**1. Forty characters who cross a border on a map of a million cells take over a minute and a half.** Cells of one tile are the default.

    awk -v c=1 'BEGIN {
      for (x = 0; x < 1000; x++) row = row "."
      for (x = 0; x < 1000 / c; x++) owners = owners (x < 500 / c ? "A" : "B")
      for (y = 0; y < 1000; y++) print "terrain " row
      for (y = 0; y < 1000 / c; y++) print "owners " owners
      print "cell " c " by " c "\ncrowd 99"
      for (n = 0; n < 40; n++) {
        print "character c" n " at " 490 - n "," n "\nroute c" n " 510," n " " 490 - n "," n " repeat"
      }
    }' > cross.world
    tmp/main cross.world --ticks 30000 > out

It should take a few seconds. README.md gives a million cells for 30,000 ticks as a size that runs, and test/many_cells.sh says that a tick in which no cell changes hands mustn't cost time for each cell. None changes hands here. It took about 100 seconds, for 33,463 handovers. With `c=20` it prints the same log in 1 second. With `501,` for `510,`, so that they stay within the margin, it takes 2.5.

**2. Gathering in large cells takes over a minute and a half for 1,000 ticks.**

    awk -v c=500 'BEGIN {
      for (x = 0; x < 1000; x++) row = row "."
      for (x = 0; x < 1000 / c; x++) owners = owners (x < 500 / c ? "A" : "B")
      for (y = 0; y < 1000; y++) print "terrain " row
      for (y = 0; y < 1000 / c; y++) print "owners " owners
      print "cell " c " by " c "\ncrowd 999"
      for (y = 0; y < 1000; y++) for (x = 0; x < 1000; x++) print "item herb at " x "," y
      for (n = 0; n < 200; n++) {
        printf "character c%d at 0,%d\nroute c%d", n, n * 5, n
        for (x = 1; x < 500; x++) printf " %d,%d take herb", x, n * 5
        print ""
      }
    }' > gather.world
    tmp/main gather.world --ticks 1000 > out

It should take a few seconds. README.md gives a million items as a size that runs, and its only advice on cells is to make them larger. It took about 100 seconds, for 99,800 pickups. With `c=20` it prints the same log in 2 seconds.

**3. A long `--delay` among 26 servers takes over two minutes, with one character.** This is the least likely input of the three.

    terrain ..........................
    owners ABCDEFGHIJKLMNOPQRSTUVWXYZ
    character a at 0,0
    route a 25,0 0,0 repeat

With `--ticks 10000 --delay 1000` it should take seconds, since no more packets are sent than with no delay, and `--help` allows a billion. It took 129 seconds, against 9 with `--delay 100` and 1.6 with none.

### For the owner to decide
README.md or NOTES.md names each of these, so none is counted as a bug, but each could hurt a builder. The worlds begin with `terrain ............`, `cell 6 by 1` and `owners AB`, and "on one server" means with `owners AA`. A `;` here stands for a new line.

1. **A border can change who wins a prize.** `item prize at 6,0 from 5; character ann at 5,0; character bob at 6,0; route ann wait 3 6,0 take prize; route bob wait 4 take prize`. On one server ann gets it. Across the border bob does, with no faults.
2. **A border can cancel a fight.** `character ann at 5,0; character bob at 7,0; route bob 11,0; fight ann bob at 1 for 3`. On one server they fight. Across the border they never do, with no faults, and the log is empty.
3. **Late packets can cause one.** `character ann at 2,0; character bob at 7,0; route ann wait 6 5,0 2,0; route bob wait 8 9,0 7,0; fight ann bob at 9 for 3`, with `--delay 4`. On one server they're never in reach. Across the border each loses 3 health.
4. **A `take` that's too early can wait for its item after all.** `item herb at 6,0 from 40; character ann at 5,0; route ann wait 10 6,0 take herb 0,0; cut A B at 2 for 50`. On one server ann finds no herb in tick 12. Across the border she stands for over 40 ticks, within the margin, and picks it up in tick 54.
5. **A character can be frozen in transit in spite of `takeover after 3`.** With `character ann at 5,0; route ann 11,0; cut A B at 3 for 1000`, ann is still in transit at tick 1000, though both servers are up. So she is with a third server C to the right, and `crash A at 4 for 1000; crash B at 4 for 1000` in place of the cut, though C has taken over both disks by tick 7.
6. **A redraw can make a patrol change servers on every lap.** On 18 tiles with `owners AAB; crowd 1; character ann at 1,0; character bob at 0,0; character cy at 0,0; character dee at 9,0; route ann 10,0 1,0 repeat`, ann never leaves A's first ground, and is handed over 111 times in 1,000 ticks.
7. **Late packets put a takeover off.** With `takeover after 3; character bob at 9,0; crash B at 30 for 100` and `--delay 20`, it comes 8 ticks after the crash.
