# Notes

## Open questions about the spec
- **Does a crowd or an encounter override the margin?** The spec says that pacing within the margin causes no handover, and also that fights share a server and that crowded cells change hands. Here pacing alone never causes one, but a fight, a pickup or a crowd can move a character who happens to be pacing.
- **What survives a crash?** The spec doesn't say. Here a server saves its characters, cells and handovers before it sends anything, and finds them again when it restarts. Nobody takes over from a server that is down, since it can't be told from one that is only cut off. So its characters stand still until it's back.

## Rules that must always hold
1. No character is controlled by two servers, and no cell is owned by two.
2. No character or cell is lost on the way, whatever the network does and whoever crashes.
3. A character comes out of a crossing with exactly the inventory that it went in with.
4. A shadow never takes damage or picks anything up.
5. Characters in one fight are on one server, and are handed over together.
6. Pacing within the border margin causes no handover.
