// One server. It learns about the others only from the packets that it's given, and from the disk
// of one that's down.
import ./crossings { Turn }
import ./debts { Debt }
import ./events { Cargo, Event, tells_of_miss }
import ./grid { Cell, Grid }
import ./handover
import ./holdings { Asset, Holdings }
import ./items { Item, Pile }
import ./ledger { Ledger, Link }
import ./mirroring { Mirror }
import ./peers { News, Peers, Sighting, Territory }
import ./pile_ticks { PileTicks }
import ./play
import ./setup { first_holder, is_as_supplied }
import ./view { View }
import ./world { Rules, ServerId, World }

// The only kind of message. Each server sends one to every other at the end of each turn.
pub data Packet { from: ServerId, to: ServerId, link: Link, news: News }

pub type Server {
  pub readonly id: ServerId,
  pub readonly ledger: Ledger,  // This is on disk, and each change is saved before it's sent.
  pub readonly peers: Peers = Peers.new(),
  redrawn_at: Int? = none,                   // This is on disk too.
  running_since: Int? = 0,                   // This is none while it's down.
  last_packets: Map<ServerId, Int> = Map(),  // When each peer's last packet came.
  pub readonly rules: Rules,
  territory: Territory,  // Its cells, for its news.
  piles: PileTicks,      // The piles in them, likewise.
}
  claim every method { @rules == old @rules }
  claim every cell: Cell { @territory.has(cell) == @ledger.holdings.cells.has(cell) }
  claim covers(@piles, @ledger.holdings, @rules.grid)

// Whether the set has all the items in these cells. That it has nothing more is only tested.
spec fn covers(piles: PileTicks, holdings: Holdings, grid: Grid) -> Bool {
  every item: Item {
    if holdings.has_untaken(item, grid) { piles.covers(item) }
  }
}

fn add_cells(edit territory: Territory, gained: Holdings) {
  claim every cell: Cell {
    territory.has(cell) == (gained.cells.has(cell) or (old territory).has(cell))
  }

  for cell, _ in gained.cells { territory.put(cell, ()) }
}

fn remove_cells(edit territory: Territory, lost: [Cell]) {
  claim every cell: Cell {
    territory.has(cell) == (not lost.has(cell) and (old territory).has(cell))
  }

  for cell in lost { territory.remove(cell) }
}

pub fn Server.new(id: ServerId, world: World) -> Server {
  claim result.id == id and result.rules == world.rules and result.ledger.links.is_empty()
  claim result.peers.heard.is_empty()
  claim every asset: Asset {
    result.ledger.holdings.has(asset) == (first_holder(world, asset) == id)
  }

  claim every asset: Asset {
    if result.ledger.holdings.has(asset) { is_as_supplied(world, result.ledger.holdings, asset) }
  }

  holdings = setup.first_holdings(id, world)
  var territory = Territory.new(), piles = PileTicks.new()
  add_cells(edit territory, holdings)
  piles.add_all(holdings.cells)
  Server { id, territory, piles, ledger: Ledger.new(holdings), rules: world.rules }
}

// A crash wipes all that isn't on disk.
pub fn Server.crash(edit self) {
  @running_since = none
  @peers = Peers.new()
  @last_packets = Map()
}

pub fn Server.restart(edit self, now: Int) { @running_since = now }

// A server keeps its disk locked for just as long as it runs.
pub fn Server.is_running(self) -> Bool { @running_since is not none }

// Whether this peer has been silent for long enough that its disk should be tried.
pub fn Server.suspects(self, peer: ServerId, now: Int) -> Bool {
  @rules.takeover_after is some(ticks)
    and @running_since is some(start)
    and now - (@last_packets.get(peer) else start) >= ticks
}

pub fn Server.receive(edit self, packet: Packet, now: Int) -> Event? {
  claim @id == old @id and @ledger.has_taken_in(old @ledger, packet.from, packet.link)
  claim every pile: Pile, tick: Int {
    if @peers.have_denied(pile, tick, @rules.grid) {
      (old @peers).have_denied(pile, tick, @rules.grid)
        or packet.news.denies(pile, tick, @rules.grid)
    }
  }

  @last_packets[packet.from] = now
  @peers.hear(packet.from, packet.news, now)
  if not @ledger.receive(packet.from, packet.link) { return none }

  parcel = packet.link.parcel else panic("the ledger has just accepted this parcel")
  if not parcel.cells.is_empty() {
    @redrawn_at = now
    add_cells(edit @territory, parcel)
    @piles.add_all(parcel.cells)
    @ledger.holdings.debts.settle(@id)
  }

  :took(Cargo.of(parcel, parcel.everything()), packet.from)
}

// Empties the disk of a server that's down. Returns what was on it, or on its way to the taker.
pub fn Server.surrender(edit self, taker: ServerId, theirs: Link, now: Int) -> Holdings {
  proved require not @is_running()
  claim @ledger.has_cleared(old @ledger, taker, theirs) and @ledger.holdings.is_empty()
  claim result.has_joined((old @ledger).holdings, (old @ledger).link(taker).unaccepted(theirs))

  var estate = replace(edit @ledger.holdings, Holdings.empty())
  estate.debts.incur(estate.cells.keys(), Debt { to: @id, taken_at: now })
  @ledger.recall(taker, theirs, edit estate)
  @territory = Territory.new()
  @piles = PileTicks.new()
  estate
}

// Takes what a peer has surrendered, and whatever was on its way to that peer.
pub fn Server.take_over(
  edit self,
  peer: ServerId,
  theirs: Link,
  take estate: Holdings,
  now: Int,
) -> Event? {
  claim @ledger.has_cleared(old @ledger, peer, theirs)
  claim every pile: Pile, tick: Int {
    if @peers.have_denied(pile, tick, @rules.grid) {
      (old @peers).have_denied(pile, tick, @rules.grid)
    }
  }

  claim every asset: Asset {
    if (old @ledger).link(peer).unaccepted(theirs) is some(parcel) and parcel.has(asset) {
      @ledger.holdings.agrees(parcel, asset)
    } else {
      @ledger.holdings.agrees(
        if (old estate).has(asset) { old estate } else { (old @ledger).holdings },
        asset,
      )
    }
  }

  @peers.forget(peer)
  @ledger.recall(peer, theirs, edit estate)
  if estate.is_empty() { return none }

  estate.debts.mark_taken(now)
  @ledger.holdings.absorb(estate)
  if not estate.cells.is_empty() {
    @redrawn_at = now
    add_cells(edit @territory, estate)
    @piles.add_all(estate.cells)
    @ledger.holdings.debts.settle(@id)
  }

  :took_over(Cargo.of(estate, estate.everything()), peer)
}

pub spec fn Server.turn_since(self, before: Server, now: Int) -> Turn {
  Turn { before: before.ledger, after: @ledger, peers: @peers, rules: @rules, now }
}

pub fn Server.take_turn(edit self, now: Int) -> List<Event> {
  claim @id == old @id and @ledger.has_only_sent(old @ledger)
  claim @ledger.keeps_items(old @ledger, @rules.grid, now)
  claim @ledger.spares_the_fallen(old @ledger)
  claim @peers.keeps_recent_news(old @peers, now)
  claim @turn_since(old self, now).keeps_pacers()
  claim @turn_since(old self, now).keeps_cells()
  claim @turn_since(old self, now).gives_back()
  claim @turn_since(old self, now).sends_strays()
  claim @ledger.has_no_new_item(old @ledger, @rules.grid)
  claim every name: Text, item: Item {
    if tells_of_miss(result, (old @ledger).holdings, name, item, now) {
      @peers.have_denied(item.pile(), item.from, @rules.grid)
        or ((old @ledger).holdings.cells.has(@rules.grid.cell_of(item.at))
          and not @ledger.still_has(old @ledger, item, @rules.grid))
    }
  }

  @peers.forget_silent(now)
  view = View { me: @id, now, rules: @rules, peers: @peers, redrawn_at: @redrawn_at }

  var events = List<Event>()
  play.play(edit @ledger.holdings, view, edit events)
  drop_moved(edit @piles, picked_up(events, @ledger.holdings), @ledger.holdings, @rules.grid)

  spec played = @ledger
  handover.cross_borders(edit @ledger, view, edit events)
  given = given_cells(@ledger, now)
  proof lost_cells_are_given(played, @ledger, given, now)
  if not given.is_empty() { @redrawn_at = now }
  remove_cells(edit @territory, given)
  drop_moved(edit @piles, packed_piles(@ledger, now), @ledger.holdings, @rules.grid)

  events
}

// Whoever picks something up takes no step in that turn, so it's still on the item's tile.
fn picked_up(events: [Event], holdings: Holdings) -> List<Pile> {
  events.filter_map(event => {
    :picked_up(name, item) = event else return none
    Pile { name: item, at: holdings.characters[name].at }
  })
}

// A turn gains no cell, and each that it loses is in one of this tick's parcels.
proof fn lost_cells_are_given(before: Ledger, after: Ledger, given: [Cell], now: Int) {
  require after.has_only_sent(before), after.has_dated_parcels(before, now)
  require every cell in given { not after.holdings.cells.has(cell) }
  require every peer: ServerId, cell: Cell {
    if after.link(peer).packed_in(now) is some(parcel) and parcel.cells.has(cell) {
      given.has(cell) or after.holdings.cells.has(cell)
    }
  }

  claim every cell: Cell {
    after.holdings.cells.has(cell) == (before.holdings.cells.has(cell) and not given.has(cell))
  } by {
    prove after.holdings.has(:cell(cell)) == after.holdings.cells.has(cell)
  }
}

// Returns the cells that this server has given away in this tick.
fn given_cells(ledger: Ledger, now: Int) -> List<Cell> {
  claim every cell in result { not ledger.holdings.cells.has(cell) }
  claim every peer: ServerId, cell: Cell {
    if ledger.link(peer).packed_in(now) is some(parcel) and parcel.cells.has(cell) {
      result.has(cell) or ledger.holdings.cells.has(cell)
    }
  }

  var packed = List<Cell>()
  for _, link in ledger.links {
    invariant every peer, done in ledger.links {
      if not _rest.has(peer) and done.packed_in(now) is some(parcel) {
        every cell, _ in parcel.cells { packed.has(cell) }
      }
    }

    if link.packed_in(now) is some(parcel) { packed.append(parcel.cells.keys()) }
  }

  packed.filter(cell => not ledger.holdings.cells.has(cell))
}

// Returns the piles in those cells.
fn packed_piles(ledger: Ledger, now: Int) -> List<Pile> {
  var packed = List<Pile>()
  for _, link in ledger.links {
    parcel = link.packed_in(now) else continue
    for _, ground in parcel.cells { packed.append(ground.items().map(item => item.pile())) }
  }

  packed
}

// Each pile is then shown from the tick of its next item, if it has one left here.
fn drop_moved(edit piles: PileTicks, moved: [Pile], holdings: Holdings, grid: Grid) {
  proved require covers(piles, holdings, grid)
  claim covers(piles, holdings, grid)

  for pile in moved {
    piles.remove(pile)
    if holdings.next_item(pile, grid) is some(next) { piles.add(next) }
  }
}

// Returns a packet for each of the other servers.
pub fn Server.packets(self, servers: [ServerId], now: Int) -> List<Packet> {
  claim every packet in result {
    packet.from == @id and packet.to != @id and identical(packet.link, @ledger.link(packet.to))
  }

  claim every packet in result {
    every item: Item {
      if packet.news.denies(item.pile(), item.from, @rules.grid) {
        @ledger.holdings.lacks(item, @rules.grid)
      }
    }
  }

  mirror = @mirror()
  watched = Frozen.of(mirror.watched_tiles())
  load = @ledger.holdings.characters.size
  var shadows = mirror.shadows_by_peer(now), departures = mirror.departures_by_peer(now)
  servers.filter(to => to != @id).map(to => Packet {
    from: @id,
    to,
    link: @ledger.link(to),
    news: News {
      tick: now,
      cells: @territory,
      piles: if now > 0 { @piles } else { none },  // As with shadows, there are none before tick 1.
      watched,
      load,
      shadows: shadows.swap_remove(to) else [],
      seen: @peers.mirrored_by(to),
      departures: departures.swap_remove(to) else [],
    },
  })
}

pub fn Server.shadows(self) -> List<Sighting> { @mirror().shadows() }

fn Server.mirror(self) -> Mirror { Mirror { ledger: @ledger, peers: @peers, rules: @rules } }
