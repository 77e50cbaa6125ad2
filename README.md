# Seamless borders between world servers

This program simulates game servers that share one large map, so that a world builder can see how players would cross from one server to another. You give it a file with the terrain, the characters, their routes and their fights. It runs the servers over a network that can delay, lose and duplicate packets, and lets them crash. It then prints a log of every crossing, and a text map of who owns what.

## Running it
Build the program, which writes tmp/main:

    stet build

Save this as bridge.world. Server A has the left bank of a river and server B the right. Ann walks over the bridge to fetch a gem, and B crashes just as she's handed to it.

    terrain .....~~.....
    terrain ============
    terrain .....~~.....
    cell 6 by 3
    owners AB
    item gem at 9,1
    character ann at 4,1 carrying key
    route ann 9,1 take gem 11,0
    crash B at 5 for 4

Run it for 14 ticks, which are the simulation's steps of time:

    tmp/main bridge.world --ticks 14

It prints:

       2 A  ann steps over a border to 6,1
       4 A  hands ann [key] to B: past the margin
       5 B  crashes
       9 B  restarts
       9 B  takes ann [key] from A
      10 B  ann picks up gem

    Tick 14
    +A-----+B-----+
    |.....~|~....a|
    |======|======|
    |.....~|~.....|
    +------+------+
    Server A: 1 cell
    Server B: 1 cell
      ann [key gem] at 11,0, health 20

Each line of the log gives the tick, the server and what happened, with a character's inventory in brackets. The map follows, and then a list of what each server has.

On the map, each cell's owner is above its first tile, or `?` while the cell is in transit. Lines run between different owners. A character is drawn as its initial, several on a tile as their number, ten or more as `@`, and an item as `*`.

examples/market.world is a larger world, with three servers, a chase, a duel and a crowd. This runs it on a bad network:

    tmp/main examples/market.world --delay 4 --loss 30 --duplication 20 --crashes 2 --seed 7 --map-every 20

| Option | Meaning | Default |
|-|-|-|
| `--ticks N` | The run lasts for N ticks, from 0 to a billion. | 100 |
| `--map-every N` | The map is also drawn at the start and every N ticks, from 1 to a billion. | Only at the end |
| `--delay N` | Each packet takes from 1 to N ticks. N goes up to a billion. | 1 |
| `--loss N` | N percent of packets are lost. | 0 |
| `--duplication N` | N percent of packets arrive twice. | 0 |
| `--crashes N` | Each running server has an N percent chance of crashing in each tick. | 0 |
| `--seed N` | This decides all that's left to chance, so the same seed gives the same run. | 1 |
| `--help` | It lists these options. | |

The command exits with 0 after a run. It exits with 1 for a mistake in the world file, 2 for a wrong option or a file that it can't read, and 3 if output was lost, or 141 if its reader went away.

## The world file
Characters stand on *tiles*, which are written `x,y` from `0,0` at the top left. Servers own *cells*, which are blocks of tiles.

Lines may come in any order, so long as the `terrain` rows and the `owners` rows each keep theirs, and `//` starts a comment. Numbers go up to a billion. A name starts with a letter, and has ASCII letters, digits, `_` and `-`.

| Line | Meaning |
|-|-|
| `terrain ..=#~` | The next row of tiles. Ground `.` and road `=` can be walked on, but not wall `#` or water `~`. |
| `cell 6 by 3` | A cell's width and height in tiles. The default is 1 by 1. |
| `owners AAB` | The next row of cells, with the capital letter of the server that starts with each. |
| `margin 2` | How many tiles a character may stray from its server's cells. The default is 2. |
| `crowd 8` | A server with more characters than this tries to give a cell away. The default is 8. |
| `takeover after 3` | A server takes over from a peer that's down, once it has heard nothing from it for 3 ticks. Without this line, none ever does. |
| `item gem at 9,1 from 30` | An item, which lies on the ground from the start of tick 30. Until then the map doesn't show it, and a `take` finds nothing. Without `from`, it's there from the start. |
| `character ann at 4,1 health 20 carrying key coin` | `health` and `carrying` are optional. Health is 20 by default. |
| `route ann 9,1 wait 3 take gem 4,1 repeat` | Walks a tile each tick, diagonally and then straight. `repeat` is optional. A route through a wall or water is refused. |
| `fight ann bob at 10 for 5 running` | From tick 10, once they're within 2 tiles, ann attacks bob for 5 rounds. Each round costs both a point of health. They stand still unless it says `running`. Of several fights that ann could start, the one with the earliest `at` comes first. |
| `crash B at 5 for 4` | B is down for ticks 5 to 8. |
| `cut A B at 5 for 4` | All that A and B send each other in those ticks is lost. |

## How it works
Each character is controlled by one server. In every tick, each running server takes a *turn*. It plays its characters' fights and routes, hands over what should leave, and then sends one packet to each of the other servers, which are its *peers*.

A packet carries the sender's *news*: which cells it owns, which items lie in them, how many characters it has, and which of them are near the receiver's ground. The receiver keeps a *shadow* of each of those, which is a read-only picture that can't be hurt and can't pick anything up. News may be late or lost, so a server only uses it to make choices.

### Handing over
A character may stray a few tiles from its server's cells, and that band is the *margin*. So someone who paces along a border stays on one server. Once a character is past the margin, it's handed to the owner of the tile that it's on. Characters who are joined by attacks are in one *fight*, and always go together. Two who are due to fight across a border are first brought onto one server.

To hand something over, a server gives it up and saves it on its disk in a numbered *parcel*. It puts that parcel in each packet to the receiver, which accepts each number only once. The receiver's packets say which number it last accepted, and that is the *receipt*. When the receipt comes, the sender discards its copy, and may send that peer another parcel.

A character is *in transit* until its parcel is accepted, and stands still meanwhile. That costs it no tick if packets take just one.

A server that has more characters than the `crowd` limit tries to give a whole cell to a less busy peer, along with the characters in it. This moves the border, and is called a *redraw*.

### Picking things up
Only a cell's owner can pick up what lies in it, so a `take` on another server's ground causes a handover. But within the margin, if the owner's latest news shows no such item on that tile, the character finds nothing on its own server, and goes on. News gives the ticks of the items that are still to appear, and nothing else is ever put on the ground, so news that an item isn't there can't turn out wrong.

An item with a `from` is in its cell all along, and the map and each `take` compare its tick with the present one. So no server has to do anything for it to appear, or even be running.

### Taking over and giving back
A crash wipes what a server has heard, but its disk survives, with its characters, cells and parcels. Disks are on shared storage, and a running server keeps its own locked.

With `takeover after N`, a server tries a peer's disk in every tick once that peer has been silent for N ticks. If the peer is down, it takes all that's on the disk, and whatever is in transit between the two. This is a *takeover*. It marks both sides' parcels as received, so a late copy changes nothing.

The cells from that disk are then *owed* to their old server. That debt goes wherever its cell goes, and whoever has the cell gives it back on hearing that the server is up again. To see this, save the following as takeover.world:

    terrain ............
    cell 6 by 1
    owners AB
    takeover after 3
    character bob at 7,0 carrying axe
    route bob 11,0
    crash B at 2 for 6

Then run it:

    tmp/main takeover.world --ticks 10

It prints:

       2 B  crashes
       5 A  takes over cell 1,0, bob [axe] from B
       8 B  restarts
       9 A  hands cell 1,0, bob [axe] to B: it is back
      10 B  takes cell 1,0, bob [axe] from A

    Tick 10
    +A-----+B-----+
    |......|.....b|
    +------+------+
    Server A: 1 cell
      shadow of bob from B at 11,0, health 20
    Server B: 1 cell
      bob [axe] at 11,0, health 20

NOTES.md has the finer rules, such as how ties are broken.

## What's proved
These hold for any number of servers, and any order of turns, crashes, restarts, takeovers, and late, lost or repeated packets. They assume that a server's disk survives a crash, and that packets aren't forged or damaged. Here a server's turn means its play and its handovers in one tick, and doesn't include a takeover.
- **One controller.** No character or cell is ever in two places, whether servers or parcels, and none is ever lost or made up. They start just as the parsed world describes them.
- **Exact inventory.** A character keeps exactly its inventory through play, a handover or a takeover. The one exception is a pickup: it may add the item that its route tells it to take, if one lay on its tile, in its own server's cell, as the turn began. A turn ends with as many items of each name as it began with, counting those that are carried, on the ground, still to appear or in parcels. Outside a turn, nothing changes about a character or a cell's items.
- **Items that appear.** Nobody picks one up before its tick, and until then it stays in its cell, wherever that goes. No cell ever gains an item, and each pickup takes one of that name off the ground. That it's the very one on the character's tile, and so that each item is picked up once at most, is only tested.
- **Shadows are read-only.** A server's turn changes no character or cell that's on another server or in transit. So no shadow takes damage or picks anything up.
- **"Finds no herb" is true.** If a character is told that it finds no herb, none lies on its tile at the end of that turn, not even one that appeared in that tick. Either its server owned the tile and had none there as the `take` began, or an owner's news said that none was there. Such news is true, however old it is.
- **Fights move together.** An attacker and its foe are always on the same server, or in the same parcel.
- **The fallen don't fight.** Between turns, no attack is by or on someone who has fallen, on any server or in any parcel.
- **Pacing.** A character who ends a turn within the margin isn't handed over, unless it or someone in its own fight
  - is about to `take` on another server's ground, and isn't standing to fight. Within the margin, this doesn't count if its server has news that the item isn't there in this tick.
  - is in reach of a shadow, with an attack due between them. The shadow has to come from the server that it goes to, and have been sent since its last step.
  - is in a cell that's given away, or within that cell's margin. A server only gives a cell away if it has more characters than the `crowd` limit, or the cell is due back.
- **Crossing.** A character who ends a turn past the margin is handed over in that turn, along with its whole fight, unless it or someone in that fight
  - is still within the margin.
  - stands on ground that no peer heard from in the last 5 ticks has claimed. A crash wipes what a server has heard, and a takeover what it has heard from that peer.
  - stands on ground claimed by a peer whose receipt for an earlier parcel hasn't come yet.
  - is in reach of a shadow that was sent since its last step, with an attack due between them.
- **Nothing is taken from a running server.** Only its own turn moves anything off it. Trying its disk changes nothing on any server, and logs nothing.
- **A takeover gets everything.** When a server tries the disk of a peer that's down, it gets all that's on that disk or in transit between the two, and everything else stays where it is.
- **Giving back.** If a server has a cell that's owed to a peer, and holds news that the peer sent after the cell was last taken over, it sends that peer the cell in that turn, unless an earlier parcel to it has no receipt yet.

The proofs stop at the servers, and don't cover the code that reads the world file, runs the ticks or prints. Pacing, crossing and giving back go by what a server has heard of cells, items and shadows, and by its records of what's owed and of when each character last stepped. They don't say that these are right. Nor is it proved that the program can't panic: arithmetic and lookups are checked at run time, and so is that nobody starts in a fight.

## What's only tested
These are tested but not proved:
- That handovers finish, that scripted fights and pickups happen, that a crowded server does give a cell away, and that borders settle, even among characters who pace for ever.
- That whoever is handed over for a fight has really been in reach of one, and that a redraw leaves no pacer behind whose beat is no longer than the margin is wide.
- That news tells of every item that has gone or hasn't appeared yet, and that a `take` of such an item within the margin is then played without a wait.
- That the log and the maps before an item's tick are just what they'd be without its line, and that the map shows it from that tick on.
- That a fight across a border starts no later than its handover needs.
- When a disk is tried, and so that, with no network faults, nobody stays on a downed server for more than N ticks while another stays up.
- Which cells are owed, to whom and since when, who goes back with them, and that in the end none is left owed.
- How characters walk, which fight starts, when it starts and ends, and that health is lost only in a round of a fight on the character's own server.
- That the order of a world's lines changes no output.
- That a crossing isn't slowed by the number of cells or the length of a route, nor a `take` by the other items in its cell.
- What servers tell each other, and so which shadows each has.
- The network, the timing of crashes, restarts and cuts, the world file, the log and the map.

## Limits
- The margin doesn't hold everyone. A fight, a real pickup, a crowd, a takeover or a cell that's given back may move someone who's within it. A redraw may put a border across a beat that's longer than the margin is wide, and that character may then change servers on every lap.
- A `take` that finds nothing can still cause a handover: if the item went after the latest news was sent, if the server has no news of items yet, as in tick 1, or if the character is past the margin, in which case its whole fight goes too. While the tile's owner isn't known, the character waits at its `take`.
- Nobody is handed over for an item before it appears. So a character whose `take` is on another server's ground in that very tick waits a tick for its handover, and someone on that server may get there first.
- Nobody stalls for a neighbor's news of characters. So two who only brush past each other across a border may miss their fight: if packets are late or lost, if one of them is in transit or has only just gone past its margin, or in tick 1, before there are shadows. When packets are late, two who only nearly meet may stop for an old shadow, and so come to a fight that one server wouldn't have had.
- Waiting for a fight across a border can end a running chase. Whoever waits for a shadow stands still, even if every fight is `running`, so the foe that it was chasing may get away.
- A route may pass diagonally between two walls. So a wall or a river that's drawn as a thin diagonal stops nobody.
- A crash never loses a server's disk. Without a `takeover` line, a downed server's characters stand still until it's back. Whoever is in transit waits there for as long as a cut link lasts between two running servers, or both ends are down, or, without that line, either is.
- The first server to try a disk gets all of it, however crowded it is. A late packet from a downed server starts the N ticks again, so `--delay` can put a takeover off.
- Each character costs time for every cell in its sight, so make cells larger if the margin is wide. With cells of one tile, 1,000 characters take a second for 100 ticks at `margin 2`, and half a minute at `margin 30`.
- A very long `--delay` among many servers is slow, since each tick looks at every packet that's on its way. With 26 servers, 10,000 ticks take under two seconds with no delay, and over a minute with `--delay 1000`.

## Working on the code
`stet prove --thorough` proves the claims, and `stet test --thorough --scripts` runs all the tests. A change has to pass both.

| Files in src/ | Their job |
|-|-|
| main.stet, picture.stet, events.stet, borders.stet | They read the options, and print the map and the log. |
| world_file.stet, world_line.stet, world.stet | They read and check a world file. |
| simulation.stet, network.stet | They run the ticks, and decide which packets and servers fail. |
| cluster.stet | It joins the servers, and has the main claims. |
| server.stet, setup.stet | They make up one server, and what it starts with. |
| play.stet, fights.stet | They play a server's fights and routes. |
| planner.stet, meetings.stet, crowds.stet, giving_back.stet | They choose what to hand over, and to whom. |
| followers.stet | It says who goes along with a cell. |
| handover.stet, ledger.stet, debts.stet | They pack the parcels, and keep track of receipts and of what's owed. |
| holdings.stet, character.stet, ground.stet, items.stet | They hold the characters, cells and items of a server or a parcel. |
| catalog.stet, mirroring.stet, peers.stet | They make a server's news and shadows, and keep what it has heard. |
| custody.stet, crossings.stet, causes.stet, proofs/ | They define the claims' terms and hold their lemmas. None of this runs. |

Tests are filed by subject, so src/fights.tests has those about fights, and src/main.tests has the command's own. These go further:
- src/cluster.tests runs random worlds on four kinds of network, with scripted crashes, cut links, repeating routes, takeovers and items that appear. `stet test src/cluster.tests --for 5m` tries new worlds.
- src/audit.tests checks those worlds after every tick, by the files whose names end in `_audit`. They replay the log against the real state, and fight each round again to account for all health. From the packets that have reached each server, they work out its shadows, what it has heard of items, its takeovers and the cells that it gives back.
- src/appearing.tests runs random worlds with and without an item's line, and reads the items back from each map.
- src/line_order.tests runs random worlds beside copies whose lines are shuffled.

The scripts in test/ run the built program, mostly on very large worlds. Each takes a few seconds.

| Script | What it runs |
|-|-|
| run.sh | It runs a small world, and checks the exit codes. |
| large.sh | It runs 26 servers and 5,000 characters on a million tiles for 300 ticks, without takeovers and with them. |
| many_cells.sh, many_items.sh | They run a million cells, and a million items, for 30,000 ticks. |
| late_items.sh | It has a million items appear, through a takeover. |
| large_takeover.sh | It takes over half a million cells and gives them back. |
| crossing_*.sh | They run every kind of crossing thousands of times, among a million cells and with long routes. |
| take_*.sh | They run takes among 200,000 items or more in one cell. |
