// What a server has lately heard from the others. It may be out of date, so it only guides
// choices, and never gives a server control of anything.
import ./grid { Cell, Grid, Tile }
import ./items { Pile }
import ./pile_ticks { PileTicks }
import ./shadow { Shadow }
import ./shared_map { SharedMap }
import ./world { ServerId }

// A peer that's silent for longer than this many ticks is treated as down.
pub const patience = 5

// A server's cells, in a form that all its packets can share.
pub type Territory = SharedMap<Cell, ()>

// What a server tells another about itself at the end of each turn.
pub data News {
  tick: Int,
  cells: Territory,
  piles: PileTicks? = none,    // All in those cells. None says nothing either way.
  watched: Frozen<Set<Tile>>,  // The ground around its characters who are past its margin.
  load: Size = 0,
  shadows: List<Shadow> = [],
  seen: Set<Text> = Set(),          // The receiver's characters that it has shadows of.
  departures: List<Sighting> = [],  // Those whom it's handing to a third server.
}

// Whether the sender says that it owns the pile's tile, and that no item lies in it by this tick.
pub spec fn News.denies(self, pile: Pile, tick: Int, grid: Grid) -> Bool {
  @cells.has(grid.cell_of(pile.at)) and @piles is some(piles) and not piles.shows(pile, tick)
}

pub data Peer { news: News, heard_at: Int }
pub data Sighting { shadow: Shadow, server: ServerId, tick: Int }
pub type Peers { pub readonly heard: Map<ServerId, Peer> = Map() }

pub fn Peers.new() -> Peers { Peers {} }

pub fn Peers.hear(edit self, id: ServerId, news: News, now: Int) {
  // Packets overtake each other, so this one may only show that the peer can be reached.
  if edit @heard.get(id) is some(peer) and peer.news.tick >= news.tick {
    peer.heard_at = now
  } else {
    @heard[id] = Peer { news, heard_at: now }
  }
}

pub fn Peers.forget(edit self, id: ServerId) {
  claim every each: ServerId {
    identical(@heard.get(each), if each == id { none } else { (old @heard).get(each) })
  }

  @heard.retain((each, _) => each != id)
}

pub spec fn Peers.keeps_recent_news(self, before: Peers, now: Int) -> Bool {
  every id: ServerId {
    is_recent = before.heard.get(id) is some(peer) and now - peer.heard_at <= 5
    identical(@heard.get(id), if is_recent { before.heard.get(id) } else { none })
  }
}

pub fn Peers.forget_silent(edit self, now: Int) {
  claim @keeps_recent_news(old self, now)

  @heard.retain((_, peer) => now - peer.heard_at <= patience)
}

// If a cell has just changed hands, two peers may have claimed it, and the later one is believed.
pub fn Peers.owner_of(self, cell: Cell) -> ServerId? {
  claim if result is some(id) { @heard.get(id) is some(peer) and peer.news.cells.has(cell) }
  claim if result is none {
    every _, peer in @heard { not peer.news.cells.has(cell) }
  }

  var owner: ServerId? = none, latest = 0
  for id, peer in @heard {
    if (owner is none or peer.news.tick > latest) and peer.news.cells.has(cell) {
      owner = id
      latest = peer.news.tick
    }
  }

  owner
}

pub spec fn Peers.have_denied(self, pile: Pile, tick: Int, grid: Grid) -> Bool {
  any id: ServerId {
    @heard.get(id) is some(peer) and peer.news.denies(pile, tick, grid)
  }
}

// Whether an owner of the tile has said that no item lies in this pile by now. News tells of
// those that are still to appear, and no other is ever put on the ground. So that stays true,
// however old the news is and whoever owns the tile now.
pub fn Peers.rule_out(self, pile: Pile, now: Int, grid: Grid) -> Bool {
  claim result == @have_denied(pile, now, grid)

  @heard.any((_, peer) => {
    peer.news.cells.has(grid.cell_of(pile.at))
      and peer.news.piles is some(piles)
      and not piles.shows(pile, now)
  })
}

// Returns the names of the characters that a peer is mirroring to this server.
pub fn Peers.mirrored_by(self, id: ServerId) -> Set<Text> {
  peer = @heard.get(id) else return Set()
  Set.of(peer.news.shadows.map(shadow => shadow.name))
}

pub spec fn Peers.has_reported(self, sighting: Sighting) -> Bool {
  @heard.get(sighting.server) is some(peer)
    and peer.news.tick == sighting.tick
    and peer.news.shadows.has(sighting.shadow)
}

// Returns the latest shadow of each character, since one that has just crossed may have two.
pub fn Peers.sightings(self) -> Map<Text, Sighting> {
  claim every name, sighting in result { sighting.shadow.name == name and @has_reported(sighting) }

  var sightings = Map<Text, Sighting>()
  for server in @heard.keys().sorted_by(id => @heard[id].news.tick) {
    news = @heard[server].news
    for shadow in news.shadows {
      sightings[shadow.name] = Sighting { shadow, server, tick: news.tick }
    }
  }

  sightings
}
