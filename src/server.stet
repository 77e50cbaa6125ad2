// One server. It learns about the others only from the packets that it's given.
import ./events { Cargo, Event }
import ./holdings { Holdings, Selection }
import ./ledger { Ledger, Link }
import ./peers { News, Peers }
import ./planner { Move }
import ./play
import ./view { View }
import ./world { Rules, ServerId, World }

// The only kind of message. Each server sends one to every other at the end of each turn.
pub data Packet { from: ServerId, to: ServerId, link: Link, news: News }

pub type Server {
  pub readonly id: ServerId,
  pub readonly ledger: Ledger,  // This is on disk, and each change is saved before it's sent.
  pub readonly peers: Peers = Peers.new(),
  rules: Rules,
}

// Starts with the cells that the world gives it, and the characters who stand in them.
pub fn Server.new(id: ServerId, world: World) -> Server {
  grid = world.rules.grid
  holdings = Holdings.new(
    world.characters.filter((_, character) => world.owners[grid.cell_of(character.at)] == id),
    Set.of(world.owners.filter((_, owner) => owner == id).keys()),
  )

  Server { id, ledger: Ledger.new(holdings), rules: world.rules }
}

// A crash wipes all that isn't on disk.
pub fn Server.crash(edit self) { self = Server { id: @id, ledger: @ledger, rules: @rules } }

pub fn Server.receive(edit self, packet: Packet, now: Int) -> Event? {
  @peers.hear(packet.from, packet.news, now)
  if not @ledger.receive(packet.from, packet.link) { return none }

  parcel = packet.link.parcel else panic("the ledger has just accepted this parcel")
  :took(Cargo.of(parcel, parcel.everything()), packet.from)
}

pub fn Server.take_turn(edit self, now: Int) -> List<Event> {
  @peers.forget_silent(now)
  view = View { me: @id, now, rules: @rules, peers: @peers }

  var events = List<Event>()
  play.play(edit @ledger.holdings, view, edit events)
  hand_over(edit @ledger, planner.plan(@ledger.holdings, view), edit events)
  events
}

// Packs one parcel for each peer. A move that has to wait is simply planned again next turn.
fn hand_over(edit ledger: Ledger, moves: [Move], edit events: List<Event>) {
  var parcels = Map<ServerId, Selection>()
  for move in moves {
    if not ledger.can_send(move.to) { continue }
    parcels.get_or_insert(move.to, Selection {}).add_all(move.selection)
    events.push(:gave(Cargo.of(ledger.holdings, move.selection), move.to, move.reason))
  }

  for peer, selection in parcels { ledger.send(peer, selection) }
}

// Returns a packet for each of the other servers.
pub fn Server.packets(self, servers: [ServerId], now: Int) -> List<Packet> {
  news = News { tick: now, cells: Frozen.of(@ledger.holdings.cells) }
  servers.filter(to => to != @id).map(to => Packet { from: @id, to, link: @ledger.link(to), news })
}
