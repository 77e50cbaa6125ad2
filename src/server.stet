// One server. It learns about the others only from the packets that it's given, and from the disk
// of one that's down.
import ./catalog { Catalog }
import ./crossings { Turn }
import ./debts { Debt }
import ./events { Cargo, Event, tells_of_miss }
import ./handover
import ./holdings { Asset, Holdings }
import ./items { Item, Pile }
import ./ledger { Ledger, Link }
import ./mirroring { Mirror }
import ./peers { News, Peers, Sighting }
import ./play
import ./setup { first_holder, is_as_supplied }
import ./view { View }
import ./world { Rules, ServerId, World }

// The only kind of message. Each server sends one to every other at the end of each turn.
pub data Packet { from: ServerId, to: ServerId, link: Link, news: News }

pub type Server {
  pub readonly id: ServerId,
  pub readonly ledger: Ledger,  // This is on disk, and each change is saved before it's sent.
  pub readonly peers: Peers = Peers.new(),
  redrawn_at: Int? = none,                   // This is on disk too.
  running_since: Int? = 0,                   // This is none while it's down.
  last_packets: Map<ServerId, Int> = Map(),  // When each peer's last packet came.
  pub readonly rules: Rules,
  catalog: Catalog,
}
  claim every method { @rules == old @rules }
  claim @catalog.describes(@ledger.holdings, @rules.grid)

pub fn Server.new(id: ServerId, world: World) -> Server {
  claim result.id == id and result.rules == world.rules and result.ledger.links.is_empty()
  claim result.peers.heard.is_empty()
  claim every asset: Asset {
    result.ledger.holdings.has(asset) == (first_holder(world, asset) == id)
  }

  claim every asset: Asset {
    if result.ledger.holdings.has(asset) { is_as_supplied(world, result.ledger.holdings, asset) }
  }

  holdings = setup.first_holdings(id, world)
  Server { id, catalog: Catalog.of(holdings), ledger: Ledger.new(holdings), rules: world.rules }
}

// A crash wipes all that isn't on disk.
pub fn Server.crash(edit self) {
  @running_since = none
  @peers = Peers.new()
  @last_packets = Map()
}

pub fn Server.restart(edit self, now: Int) { @running_since = now }

// A server keeps its disk locked for just as long as it runs.
pub fn Server.is_running(self) -> Bool { @running_since is not none }

// Whether this peer has been silent for long enough that its disk should be tried.
pub fn Server.suspects(self, peer: ServerId, now: Int) -> Bool {
  @rules.takeover_after is some(ticks)
    and @running_since is some(start)
    and now - (@last_packets.get(peer) else start) >= ticks
}

pub fn Server.receive(edit self, packet: Packet, now: Int) -> Event? {
  claim @id == old @id and @ledger.has_taken_in(old @ledger, packet.from, packet.link)
  claim every pile: Pile, tick: Int {
    if @peers.have_denied(pile, tick, @rules.grid) {
      (old @peers).have_denied(pile, tick, @rules.grid)
        or packet.news.denies(pile, tick, @rules.grid)
    }
  }

  @last_packets[packet.from] = now
  @peers.hear(packet.from, packet.news, now)
  if not @ledger.receive(packet.from, packet.link) { return none }

  parcel = packet.link.parcel else panic("the ledger has just accepted this parcel")
  @catalog.add(parcel)
  @note_new_cells(parcel, now)
  :took(Cargo.of(parcel, parcel.everything()), packet.from)
}

// Getting a cell counts as a redraw, and ends any debt of it to this server.
fn Server.note_new_cells(edit self, gained: Holdings, now: Int) {
  if gained.cells.is_empty() { return }
  @redrawn_at = now
  @ledger.holdings.debts.settle(@id)
}

// Empties the disk of a server that's down. Returns what was on it, or on its way to the taker.
pub fn Server.surrender(edit self, taker: ServerId, theirs: Link, now: Int) -> Holdings {
  proved require not @is_running()
  claim @ledger.has_cleared(old @ledger, taker, theirs) and @ledger.holdings.is_empty()
  claim result.has_joined((old @ledger).holdings, (old @ledger).link(taker).unaccepted(theirs))

  var estate = replace(edit @ledger.holdings, Holdings.empty())
  estate.debts.incur(estate.cells.keys(), Debt { to: @id, taken_at: now })
  @ledger.recall(taker, theirs, edit estate)
  @catalog = Catalog.of(@ledger.holdings)
  estate
}

// Takes what a peer has surrendered, and whatever was on its way to that peer.
pub fn Server.take_over(
  edit self,
  peer: ServerId,
  theirs: Link,
  take estate: Holdings,
  now: Int,
) -> Event? {
  claim @ledger.has_cleared(old @ledger, peer, theirs)
  claim every pile: Pile, tick: Int {
    if @peers.have_denied(pile, tick, @rules.grid) {
      (old @peers).have_denied(pile, tick, @rules.grid)
    }
  }

  claim every asset: Asset {
    if (old @ledger).link(peer).unaccepted(theirs) is some(parcel) and parcel.has(asset) {
      @ledger.holdings.agrees(parcel, asset)
    } else {
      @ledger.holdings.agrees(
        if (old estate).has(asset) { old estate } else { (old @ledger).holdings },
        asset,
      )
    }
  }

  @peers.forget(peer)
  @ledger.recall(peer, theirs, edit estate)
  if estate.is_empty() { return none }

  estate.debts.mark_taken(now)
  @ledger.holdings.absorb(estate)
  @catalog.add(estate)
  @note_new_cells(estate, now)
  :took_over(Cargo.of(estate, estate.everything()), peer)
}

pub spec fn Server.turn_since(self, before: Server, now: Int) -> Turn {
  Turn { before: before.ledger, after: @ledger, peers: @peers, rules: @rules, now }
}

pub fn Server.take_turn(edit self, now: Int) -> List<Event> {
  claim @id == old @id and @ledger.has_only_sent(old @ledger)
  claim @ledger.keeps_items(old @ledger, @rules.grid, now)
  claim @ledger.spares_the_fallen(old @ledger)
  claim @peers.keeps_recent_news(old @peers, now)
  claim @turn_since(old self, now).keeps_pacers()
  claim @turn_since(old self, now).keeps_cells()
  claim @turn_since(old self, now).gives_back()
  claim @turn_since(old self, now).sends_strays()
  claim @ledger.has_no_new_item(old @ledger, @rules.grid)
  claim every name: Text, item: Item {
    if tells_of_miss(result, (old @ledger).holdings, name, item, now) {
      @peers.have_denied(item.pile(), item.from, @rules.grid)
        or ((old @ledger).holdings.cells.has(@rules.grid.cell_of(item.at))
          and not @ledger.still_has(old @ledger, item, @rules.grid))
    }
  }

  @peers.forget_silent(now)
  view = View { me: @id, now, rules: @rules, peers: @peers, redrawn_at: @redrawn_at }

  var events = List<Event>()
  picked_from = play.play(edit @ledger.holdings, view, edit events)
  @catalog.refresh(picked_from, @ledger.holdings, @rules.grid)

  parcels = handover.cross_borders(edit @ledger, view, edit events)
  @catalog.remove(parcels, @ledger.holdings, @rules.grid)
  if parcels.any(parcel => not parcel.cells.is_empty()) { @redrawn_at = now }

  events
}

// Returns a packet for each of the other servers.
pub fn Server.packets(self, servers: [ServerId], now: Int) -> List<Packet> {
  claim every packet in result {
    packet.from == @id and packet.to != @id and identical(packet.link, @ledger.link(packet.to))
  }

  claim every packet in result {
    every item: Item {
      if packet.news.denies(item.pile(), item.from, @rules.grid) {
        @ledger.holdings.lacks(item, @rules.grid)
      }
    }
  }

  mirror = @mirror()
  watched = Frozen.of(mirror.watched_tiles())
  load = @ledger.holdings.characters.size
  var shadows = mirror.shadows_by_peer(now), departures = mirror.departures_by_peer(now)
  servers.filter(to => to != @id).map(to => Packet {
    from: @id,
    to,
    link: @ledger.link(to),
    news: News {
      tick: now,
      cells: @catalog.cells,
      // As with shadows, there are none before tick 1.
      piles: if now > 0 { @catalog.piles } else { none },
      watched,
      load,
      shadows: shadows.swap_remove(to) else [],
      seen: @peers.mirrored_by(to),
      departures: departures.swap_remove(to) else [],
    },
  })
}

pub fn Server.shadows(self) -> List<Sighting> { @mirror().shadows() }

fn Server.mirror(self) -> Mirror { Mirror { ledger: @ledger, peers: @peers, rules: @rules } }
