# Notes

## Open questions about the spec
None.

## Rules that must always hold
1. No character is controlled by two servers, and no cell is owned by two.
2. No character or cell is lost on the way, whatever the network does and whoever crashes.
3. A character comes out of a crossing with exactly the inventory that it went in with.
4. A shadow never takes damage or picks anything up.
5. Characters in one fight are on one server, and are handed over together.
6. Pacing within the border margin causes no handover.
7. No item is made or destroyed, and only a pickup changes an inventory. One that hasn't appeared yet counts all along.
8. Health is lost only in a round of a fight on the character's own server.
9. Nobody is handed over for a fight unless the two sides have really been in reach of each other.
10. The log has each step over a border that the map would show at that moment, whatever the walker's server has heard.
11. Nobody is told that it finds no item while one of that name lies on its tile, whatever the network does.
12. Nobody within the margin is handed over for an item that its server has heard isn't there.
13. An item is only ever picked up on the server that owns its cell, and only once.
14. Nothing is ever taken from a running server, however long it's silent.
15. Rules 1, 2, 3 and 5 hold through any takeover, restart and giving back, on any network.
16. With `takeover after N` and no network faults, no character stays on a downed server for more than N ticks while another server stays up.
17. Before the tick at which an item appears, the log and the maps are exactly what they'd be without its line.
18. Each item with a `from` appears once, on time, and is picked up once at most, through any crash, handover, takeover or giving back.
19. No map lists an attack by or on someone who has fallen.
20. Reordering a valid world's lines changes no output, so long as the `terrain` rows and the `owners` rows each keep their order.
21. A crossing isn't slowed by the number of cells or the length of a route, nor a `take` by the other items in its cell, whether they lie there or are still to appear.

## Other rules
- Distances count a diagonal step as one. A character past the margin goes to the owner of the tile that it's on.
- A fight, a real pickup, a crowd, a takeover or a cell that's given back may move someone who's within the margin. A redraw may put a border across a beat that's longer than the margin is wide.
- A server sees shadows up to the margin plus 2 tiles from its cells, and up to 3 tiles from any of its characters who is past the margin. It drops a peer's shadows, and hands it nothing new, once it has heard nothing from it for more than 5 ticks.
- Until a parcel's receipt comes, its sender keeps a shadow of each character in it, as it was packed, and for up to 5 ticks goes on mirroring that to third servers. Newer news of that character comes first.
- One parcel at a time goes from one server to another. A character who can't be handed over yet keeps playing where it is, even past the margin.
- A `take` that finds nothing isn't a pickup. It takes one tick, and the route goes on. Within the margin on foreign ground, if the owner's latest news shows no item of that name on that tile, it's played and logged on the character's own server, and moves neither the character nor its fight.
- Any other `take` on foreign ground waits for a handover to the owner: if the news shows the item, even if someone else gets there first, if there's no news of the tile, or if it's past the margin. Its whole fight goes too, including a partner who's within the margin. Someone who stands to fight causes none until the fight is over.
- A server tells its peers of the items in all of its cells, from the end of tick 1, as it does of shadows. So with no faults that news is one tick old from tick 2 on, and a character who comes to a `take` on foreign ground in tick 1 is handed over. The news is dropped with that peer's shadows. The map and its lists don't show it.
- Both sides of a fight across a border stand still, and meet on the server that's earlier in the alphabet. One is only handed over once it has a shadow of the other that was sent in or after the tick of its own last step, and the other's server has said that it sees it too.
- Nobody stalls for a neighbor's news. So two who only brush past each other across a border may miss their fight, which then stays due. When packets are late, two who only nearly meet may stop for an old shadow, and so come to a fight that one server wouldn't have had. Two who stay in reach do fight.
- A character attacks one foe at a time, and can be attacked by many. An attack ends early if either falls, or they're more than 2 tiles apart.
- Of a character's due fights whose foe is in reach on its own server, it starts the one with the earliest `at`. Ties go to the foe whose name comes first, then to fewer rounds, then to standing before `running`.
- Every attack by or on someone who falls stops in that tick: at the attacker's own round if the fall has come by then, and otherwise after that server's last round, in the order of the attackers' names, before anyone follows a route. Whoever stood to fight in that tick doesn't walk until the next.
- A fight crosses a border once all of its members are past the margin. It also moves whole with a member who joins another fight, picks something up or goes with a cell that's given away.
- If several in one fight are about to `take` on different servers' ground, or several of its cells suit a crowded server equally well, the choice goes by the members' names and the order in which they came to that server. Those who start there count as coming in the order of their names.
- A character with no health stays where it fell, keeps its inventory, and still counts toward a crowd.
- Within a tick, a server's characters act in the order of their names. Characters don't block each other.
- A cell that's given away takes along whoever stands in it, whoever is within its margin and has stood on no other cell of that server since leaving it, and whoever is within the margin of no other cell of that server.
- A crowded server gives a cell only to a peer that, as far as it has heard, would then have fewer characters than it has now. It prefers a peer that borders the cell, and then the most even split. It waits 10 ticks after giving or getting a cell, even if it crashes meanwhile. Taking a cell over and giving one back both count. A cell is never split, and isn't given back when the crowd leaves.
- A server's disk survives a crash, with its characters, cells and handovers. Its characters stand still until it's back or is taken over. Whoever is in transit waits there until the parcel arrives or is taken over. Without a `takeover` line, nothing ever is.
- A wide margin on cells of one tile, or a very long `--delay` among many servers, may be as slow as README.md says.
- A cell that changes hands costs time for each of its own items.
- A crash by chance lasts 1 to 20 ticks. Packets that reach a server while it's down are lost.
- Every log line lists cells row by row, and then characters by name.

### Items that appear
- An item with `from T` lies on its tile from the very start of tick T, whether its cell is on a running server, on a downed one's disk or in transit. Nothing is logged.
- A server's news also says when the items in its cells will appear. So news that was sent before tick T shows such an item from tick T on, and not before.
- A `take` goes by the tick in which it's played. One that's held up for another reason, such as a handover, finds an item that has appeared meanwhile.
- Nobody is handed over ahead of time. So a character who comes to a `take` on foreign ground in tick T - 1 is handed over in tick T, and picks the item up in tick T + 1 at the earliest.

### Taking over
- A server tries a peer's disk N ticks after it last got a packet from that peer, however old that packet was, or after it started or restarted if that's later. Servers start at tick 0. It tries in every tick that the silence lasts, at the start of its turn, taking peers alphabetically.
- A running server's disk is locked, and a try learns nothing from it. A crash frees the lock. Cuts and lost packets don't affect disks.
- If the peer is down, the server takes all that's on its disk, and whatever is in transit between the two in either direction. Those characters play in that same turn. It drops that peer's news and shadows, and logs one line if it gained anything.
- What was already accepted isn't taken again, and neither of the two then waits for its receipt. What's in transit between two downed servers waits until one is back.
- A late copy of a parcel that was taken changes nothing, though the news in its packet is heard as usual. A server that restarts has only what's left on its disk, and carries on even with no cells.

### Giving back
- Each cell that was on an emptied disk, and not in transit, is owed to that disk's server, unless it's already owed to another. It stays owed through crashes, redraws and further takeovers, until it reaches that server by any means.
- Its owner hands it back, whatever the loads, once it holds news from that server that was sent after the tick in which the cell was last taken over, whether from a disk or in transit.
- All the cells that are due to one server go together, and take along whoever a cell that's given away would, counting them as one cell. Cells that go to two servers count as two, so someone who's in the margin of both, and has stood in neither, goes with neither. If two servers are due the same character or fight, the earlier in the alphabet gets it.
- Giving back waits for an earlier parcel's receipt, but not for the 10 ticks after a redraw. A server that gives back spreads no crowd in that turn. One that's waiting for a receipt doesn't count as giving back, so it may spread a crowd, and a fight that's due to two servers goes with the cells that can leave.
