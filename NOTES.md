# Notes

## Open questions about the spec
None.

## Rules that must always hold
Rules 1 to 4 hold on any network, and through any crash, restart, handover, takeover or giving back.

1. Each character and each cell is in exactly one place: on one server, or in one parcel. None is ever lost or held twice.
2. Only a pickup changes an inventory, so a character comes out of a crossing with exactly what it took in.
3. No item is made or destroyed, and one that hasn't appeared yet counts all along. Each appears once, on time, and is picked up once at most, on the server that owns its cell.
4. Characters in one fight are on one server, and are handed over together.
5. Health is lost only in a round of a fight on the character's own server. A shadow never takes damage or picks anything up.
6. No map lists an attack by or on someone who has fallen.
7. Pacing within the border margin causes no handover. Nor does a `take` there, if the character's server has heard that the item isn't there.
8. Nobody is handed over for a fight unless the two sides have really been in reach of each other.
9. Nobody is told that it finds no item while one of that name lies on its tile, whatever the network does.
10. Before the tick at which an item appears, the log and the maps are exactly what they'd be without its line.
11. The log has each step over a border that the map would show at that moment, whatever the walker's server has heard.
12. Nothing is ever taken from a running server, however long it's silent.
13. With `takeover after N` and no network faults, no character stays on a downed server for more than N ticks while another server stays up.
14. Reordering a valid world's lines changes no output, so long as the `terrain` rows and the `owners` rows each keep their order.
15. A crossing isn't slowed by the number of cells or the length of a route, nor a `take` by the other items in its cell, whether they lie there or are still to appear.

## Other rules
These are the ones that neither SPEC.md nor README.md gives.

### Play and the log
- Distances count a diagonal step as one. Characters don't block each other.
- Within a tick, a server's characters act in the order of their names.
- Every log line lists cells row by row, and then characters by name.
- A crash by chance lasts 1 to 20 ticks. Packets that reach a server while it's down are lost.

### Crossing and shadows
- A character past the margin goes to the owner of the tile that it's on. A fight that's past it goes to the owner of the tile under the member whose name comes first.
- One parcel at a time goes from one server to another. A character who can't be handed over yet keeps playing where it is, even past the margin.
- A server sees shadows up to the margin plus 2 tiles from its cells, and up to 3 tiles from any of its characters who is past the margin.
- A server drops a peer's news and shadows, and hands it nothing new, once it has heard nothing from it for more than 5 ticks.
- Until a parcel's receipt comes, its sender keeps a shadow of each character in it, as it was packed, and for up to 5 ticks goes on mirroring that to third servers. Newer news of that character comes first.

### Items
- A `take` that finds nothing takes one tick, and the route goes on. If that's on foreign ground within the margin, and goes by the owner's news, it moves neither the character nor its fight.
- A `take` that does need a handover brings the whole fight along, including a partner who's within the margin. Someone who stands to fight causes none until the fight is over.
- News of items and of shadows is first sent at the end of tick 1, so with no faults it's one tick old from tick 2 on. The map and its lists don't show the news of items.
- An item appears with no line in the log, even if its cell is on a downed server's disk or in transit. News that was sent before its tick shows it from that tick on.
- A `take` goes by the tick in which it's played. One that's held up, as by a handover, finds an item that has appeared meanwhile.

### Fights
- A character attacks one foe at a time, and can be attacked by many. An attack ends early if either falls, or they're more than 2 tiles apart.
- A character chooses among the due fights whose foe is in reach on its own server. If their `at` is the same, it takes the foe whose name comes first, then fewer rounds, then standing before `running`.
- Every attack by or on someone who falls stops in that tick: at the attacker's own round if the fall has come by then, and otherwise after that server's last round, in the order of the attackers' names, before anyone follows a route. Whoever stood to fight in that tick doesn't walk until the next.
- A character with no health stays where it fell, keeps its inventory, and still counts toward a crowd.
- Both sides of a fight across a border stand still, and meet on the server that's earlier in the alphabet. One is only handed over once it has a shadow of the other that was sent in or after the tick of its own last step, and the other's server has said that it sees it too. Two who stay in reach do fight, and a fight that's missed stays due.
- If several in one fight are about to `take` on different servers' ground, or several of its cells suit a crowded server equally well, the choice goes by the members' names and the order in which they came to that server. Those who start there count as coming in the order of their names.

### Crowds
- A crowded server gives a cell only to a peer that, as far as it has heard, would then have fewer characters than it has now. It prefers a peer that borders the cell, and then the most even split. A cell is never split, and isn't given back when the crowd leaves.
- It waits 10 ticks after giving or getting a cell, even if it crashes meanwhile. Taking a cell over and giving one back both count.
- A cell that's given away takes along whoever stands in it, whoever is within its margin and has stood on no other cell of that server since leaving it, and whoever is within the margin of no other cell of that server. Each of them brings its whole fight.
- A cell that changes hands costs time for each of its own items.

### Taking over
- A peer's silence counts from its last packet, however old that was, or from the server's own start or restart if that's later. Servers start at tick 0.
- A server tries disks at the start of its turn, taking peers alphabetically. A try learns nothing from a locked disk. Cuts and lost packets don't affect disks.
- Characters who are taken over play in that same turn. The taker drops that peer's news and shadows, and logs one line if it gained anything.
- What was already accepted isn't taken again, and neither of the two then waits for its receipt. The news in a late packet is heard as usual.
- A server that restarts has only what's left on its disk, and carries on even with no cells.

### Giving back
- Each cell that was on an emptied disk, and not in transit, is owed to that disk's server, unless it's already owed to another. It stays owed until it reaches that server by any means.
- A cell goes back whatever the loads. The news that sends it back has to be from after the tick in which it was last taken over, whether from a disk or in transit.
- All the cells that are due to one server go together, and take along whoever a cell that's given away would, counting them as one cell. Cells that go to two servers count as two, so someone who's in the margin of both, and has stood in neither, goes with neither. If two servers are due the same character or fight, the earlier in the alphabet gets it.
- Giving back doesn't wait for the 10 ticks after a redraw. A server that gives back spreads no crowd in that turn. One that's waiting for a receipt doesn't count as giving back, so it may spread a crowd, and a fight that's due to two servers goes with the cells that can leave.
