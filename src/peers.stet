// What a server has lately heard from the others. It may be out of date, so it only guides
// choices, and never gives a server control of anything.
import ./grid { Cell }
import ./world { ServerId }

// A peer that's silent for longer than this many ticks is treated as down.
const patience = 5

// What a server tells another about itself at the end of each turn.
pub data News { tick: Int, cells: Frozen<Set<Cell>> }

pub data Peer { news: News, heard_at: Int }
pub type Peers { pub readonly heard: Map<ServerId, Peer> = Map() }

pub fn Peers.new() -> Peers { Peers {} }

pub fn Peers.hear(edit self, id: ServerId, news: News, now: Int) {
  // Packets overtake each other, so this one may only show that the peer can be reached.
  if edit @heard.get(id) is some(peer) and peer.news.tick >= news.tick {
    peer.heard_at = now
  } else {
    @heard[id] = Peer { news, heard_at: now }
  }
}

pub fn Peers.forget_silent(edit self, now: Int) {
  @heard.retain((_, peer) => now - peer.heard_at <= patience)
}

// If a cell has just changed hands, two peers may have claimed it, and the later one is believed.
pub fn Peers.owner_of(self, cell: Cell) -> ServerId? {
  var owner: ServerId? = none, latest = Int.min_value()
  for id, peer in @heard {
    if peer.news.tick > latest and peer.news.cells.has(cell) {
      owner = id
      latest = peer.news.tick
    }
  }

  owner
}
