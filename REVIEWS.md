# Reviews

## 2027-01-07, at 7d5ec63
No wrong answer, lost data or panic was found. Three kinds of allowed input take minutes where seconds would do.

### What was tried
- 20,000 random worlds of 1,500 ticks through the built program, with up to 5 servers, margins from 0 to 5, crowds, fights, items that appear, crashes, cuts, takeovers and rough networks. Nobody was lost or stuck. Where no route repeats, the world came to rest with each `take` played once and no fight left due between two in reach. On a good network with no crowd, every cell went back too. An item's line changed no output before its tick.
- The edges of `from` and of the other numbers, keywords as names, CRLF, tabs, a byte order mark, text that isn't UTF-8, an empty file, a folder, a link, the program piped into itself, a full disk and a closed pipe.
- Large maps, many items, many cuts and long delays, and each case under "Limits" in README.md that's listed below.

### Bugs
**1. Forty characters who cross a border on a map of a million cells take over a minute and a half.** Cells of one tile are the default.

    awk -v c=1 'BEGIN {
      for (x = 0; x < 1000; x++) row = row "."
      for (x = 0; x < 1000 / c; x++) owners = owners (x < 500 / c ? "A" : "B")
      for (y = 0; y < 1000; y++) print "terrain " row
      for (y = 0; y < 1000 / c; y++) print "owners " owners
      print "cell " c " by " c "\ncrowd 99"
      for (n = 0; n < 40; n++) {
        print "character c" n " at " 490 - n "," n "\nroute c" n " 510," n " " 490 - n "," n " repeat"
      }
    }' > cross.world
    tmp/main cross.world --ticks 30000 > out

It should take a few seconds. README.md gives a million cells for 30,000 ticks as a size that runs, and test/many_cells.sh says that a tick in which no cell changes hands mustn't cost time for each cell. None changes hands here. It took about 100 seconds, for 33,463 handovers. With `c=20` it prints the same log in 1 second. With `501,` for `510,`, so that they stay within the margin, it takes 2.5.

**2. Gathering in large cells takes over a minute and a half for 1,000 ticks.**

    awk -v c=500 'BEGIN {
      for (x = 0; x < 1000; x++) row = row "."
      for (x = 0; x < 1000 / c; x++) owners = owners (x < 500 / c ? "A" : "B")
      for (y = 0; y < 1000; y++) print "terrain " row
      for (y = 0; y < 1000 / c; y++) print "owners " owners
      print "cell " c " by " c "\ncrowd 999"
      for (y = 0; y < 1000; y++) for (x = 0; x < 1000; x++) print "item herb at " x "," y
      for (n = 0; n < 200; n++) {
        printf "character c%d at 0,%d\nroute c%d", n, n * 5, n
        for (x = 1; x < 500; x++) printf " %d,%d take herb", x, n * 5
        print ""
      }
    }' > gather.world
    tmp/main gather.world --ticks 1000 > out

It should take a few seconds. README.md gives a million items as a size that runs, and its only advice on cells is to make them larger. It took about 100 seconds, for 99,800 pickups. With `c=20` it prints the same log in 2 seconds.

**3. A long `--delay` among 26 servers takes over two minutes, with one character.** This is the least likely input of the three.

    terrain ..........................
    owners ABCDEFGHIJKLMNOPQRSTUVWXYZ
    character a at 0,0
    route a 25,0 0,0 repeat

With `--ticks 10000 --delay 1000` it should take seconds, since no more packets are sent than with no delay, and `--help` allows a billion. It took 129 seconds, against 9 with `--delay 100` and 1.6 with none.

### For the owner to decide
README.md or NOTES.md names each of these, so none is counted as a bug, but each could hurt a builder. The worlds begin with `terrain ............`, `cell 6 by 1` and `owners AB`, and "on one server" means with `owners AA`. A `;` here stands for a new line.

1. **A border can change who wins a prize.** `item prize at 6,0 from 5; character ann at 5,0; character bob at 6,0; route ann wait 3 6,0 take prize; route bob wait 4 take prize`. On one server ann gets it. Across the border bob does, with no faults.
2. **A border can cancel a fight.** `character ann at 5,0; character bob at 7,0; route bob 11,0; fight ann bob at 1 for 3`. On one server they fight. Across the border they never do, with no faults, and the log is empty.
3. **Late packets can cause one.** `character ann at 2,0; character bob at 7,0; route ann wait 6 5,0 2,0; route bob wait 8 9,0 7,0; fight ann bob at 9 for 3`, with `--delay 4`. On one server they're never in reach. Across the border each loses 3 health.
4. **A `take` that's too early can wait for its item after all.** `item herb at 6,0 from 40; character ann at 5,0; route ann wait 10 6,0 take herb 0,0; cut A B at 2 for 50`. On one server ann finds no herb in tick 12. Across the border she stands for over 40 ticks, within the margin, and picks it up in tick 54.
5. **A character can be frozen in transit in spite of `takeover after 3`.** With `character ann at 5,0; route ann 11,0; cut A B at 3 for 1000`, ann is still in transit at tick 1000, though both servers are up. So she is with a third server C to the right, and `crash A at 4 for 1000; crash B at 4 for 1000` in place of the cut, though C has taken over both disks by tick 7.
6. **A redraw can make a patrol change servers on every lap.** On 18 tiles with `owners AAB; crowd 1; character ann at 1,0; character bob at 0,0; character cy at 0,0; character dee at 9,0; route ann 10,0 1,0 repeat`, ann never leaves A's first ground, and is handed over 111 times in 1,000 ticks.
7. **Late packets put a takeover off.** With `takeover after 3; character bob at 9,0; crash B at 30 for 100` and `--delay 20`, it comes 8 ticks after the crash.

## 2027-01-07, second review, at e9d0777
No lost data or panic was found. Two more kinds of allowed input take minutes where seconds would do, and there's one small wrong answer. The code is the same as in the first review, whose bugs weren't tried again.

### What was tried
- 4,000 random worlds with up to 26 servers, on no faults and on harsh ones: `--loss 80`, `--delay 40 --duplication 100` and `--crashes 30`. Each map of the first 120 ticks was read back, and agreed with the lists below it and with the pickups in the log. By tick 4,000 everyone still standing had finished its route, and no fight was left due in reach. Shuffling all but the `terrain`, `owners` and `fight` lines changed no log.
- 6,000 random crowds of up to 90 who stand, gather, fight or pace, to see whether borders settle. All but 8 did, and those have case 3 below.
- Fights among three, fights that meet a pickup or a border, overlapping crashes, and names that aren't ASCII.
- Long routes, many items on one tile, 5,000 in one fight, 90,000 `fight` lines, 20,000 `crash` lines, and redraws and takeovers among a million cells or items. Apart from the bugs below, the slowest was 1,000 redraws among a million cells, at 70 seconds for 10,000 ticks.

### Bugs
**1. Twenty characters with long routes take three minutes for 50,000 ticks on a small map.** Each route gives a tile for each tick, as a recording of a player would.

    awk -v laps=2500 'BEGIN {
      for (y = 0; y < 20; y++) print "terrain ........................................"
      print "cell 20 by 20\nowners AB\ncrowd 99"
      for (n = 0; n < 20; n++) {
        printf "character c%d at 15,%d\nroute c%d", n, n, n
        for (i = 0; i < laps; i++) for (x = -9; x <= 10; x++) printf " %d,%d", 25 - (x < 0 ? -x : x), n
        print " repeat"
      }
    }' > long.world
    tmp/main long.world --ticks 50000 > out

It should take a few seconds. README.md gives no limit on a route, and with `laps=1` the same walks print the same output in 1 second. It took 185 seconds, for 100,000 handovers. With `owners AA` it takes 1 second.

**2. A herb that grows back in every tick takes over two minutes for 200,000 ticks, with one character.** A line for each time is the only way to make an item grow back.

    awk -v n=200000 'BEGIN {
      print "terrain ............\ncell 6 by 1\nowners AB"
      print "character ann at 0,0\nroute ann take herb repeat"
      for (t = 1; t <= n; t++) print "item herb at 0,0 from " t
    }' > regrow.world
    tmp/main regrow.world --ticks 200000 > out

It should take a few seconds. README.md gives a million items that appear as a size that runs, and there's never more than one on the ground here. It took 134 seconds, against 31 for half as many herbs and ticks, and 6.5 for a quarter. This is like bug 2 of the first review, but smaller cells are no way around it, since the herbs share a tile.

**3. An attack can outlast a fall by a tick, so that someone who has fallen holds its foe in place.** This one is small.

    terrain ............
    owners AAAAAAAAAAAA
    character ann at 1,0 health 2
    character bob at 2,0
    character cy at 0,0
    route bob 9,0
    fight ann bob at 1 for 9
    fight cy ann at 1 for 9

Run it with `--ticks 2 --map-every 1`. NOTES.md says that an attack ends if either falls, and ann falls in tick 1. So her attack should end then, and bob should walk to 3,0 in tick 2, as he does if cy is called al. But the map of tick 1 lists `ann [] at 1,0, health 0, attacking bob`, she only stops in tick 2, and bob stands through that tick with no round fought. With `al`, it's al who's still listed as attacking the fallen ann. Near a border, such an attack also gets the fallen character handed over along with its foe.

### For the owner to decide
The worlds begin as in the first review's list, and none has any faults.

1. **The order of `fight` lines can decide who's attacked,** though README.md says that lines may come in any order, and no rule is given for this. With `character ann at 0,0 health 3; character bob at 8,0; character cy at 8,0; route ann 8,0; fight ann bob at 5 for 3; fight ann cy at 1 for 3`, on one server, ann attacks bob and falls, though her fight with cy was due first. Swap the two `fight` lines, and she attacks cy and falls.
2. **A border can end a chase that's under way.** `character ann at 0,0; character bob at 2,0; character cy at 8,0; route ann 9,0; route bob 11,0; fight ann bob at 1 for 9 running; fight cy ann at 1 for 1 running`. On one server ann and bob fight all 9 rounds. Across the border ann stands still for cy's shadow, though both fights are `running`, and bob gets away after 7.
3. **Two who never move can change servers in every tick.** `margin 0; character ann at 5,0; character bob at 6,0; route ann take herb repeat; route bob take herb repeat; fight ann bob at 1 for 15 running`. The world has no herb, but both are handed over "to pick something up" in every tick of their fight but the last, and each plays only half of its `take`s.
4. **A route can pass through a diagonal wall.** A world of just `terrain .#; terrain #.; owners AB; owners AB; character a at 0,0; route a 1,1` is accepted, and a steps between the two walls. So a wall or a river that's drawn as a thin diagonal stops nobody.
