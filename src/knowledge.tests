// Works out what each server knows, for the audits of shadows, takes and takeovers. From the
// packets it takes only when they were sent and when they arrive. What they say comes from the
// census of that tick.
import ./census { Census, are_within, cells_within, lying_in }
import ./events { Entry }
import ./grid { Cell, Grid, Tile }
import ./items { Pile }
import ./simulation { Simulation }
import ./world { Rules, ServerId }

data Delivery { from: ServerId, to: ServerId, sent: Int, arrives: Int }

// The latest tick that a server has news of from one peer, and when it last heard from it at all.
data Contact { news_of: Int, heard_at: Int }

// A handover whose receipt hasn't come.
data Handover { names: List<Text> = [], sent: Int, taken: Int? = none }

// A character as it was at the end of a tick, and the server that it's said to be from.
pub type Picture = (Int, Text, ServerId)

// Each key is a sender and then a receiver.
pub type Knowledge {
  pub readonly history: List<Census>,           // By tick.
  strays: List<List<(ServerId, Tile)>> = [[]],  // By tick too. Nobody starts as one.
  deliveries: List<Delivery>,
  contacts: Map<(ServerId, ServerId), Contact> = Map(),
  handovers: Map<(ServerId, ServerId), Handover> = Map(),
  mirrored: Map<(ServerId, ServerId, Int), List<Picture>> = Map(),  // And then the tick.
  silent_since: Map<(ServerId, ServerId), Int> = Map(),
}

fn deliveries(simulation: Simulation) -> List<Delivery> {
  simulation.cluster.flights.map(flight => Delivery {
    from: flight.packet.from,
    to: flight.packet.to,
    sent: flight.packet.news.tick,
    arrives: flight.arrives,
  })
}

pub fn Knowledge.new(simulation: Simulation, start: Census) -> Knowledge {
  Knowledge { history: [start], deliveries: deliveries(simulation) }
}

pub fn Knowledge.follow_tick(edit self, simulation: Simulation, log: [Entry], after: Census) {
  now = simulation.now
  @history.push(after)
  servers = simulation.world.servers()
  for entry in log.filter(entry => entry.event is :restarted) {
    for from in servers { @silent_since[(from, entry.server)] = now }
  }

  for delivery in replace(edit @deliveries, deliveries(simulation)) {
    if delivery.arrives == now and not simulation.is_down(delivery.to) { @hear(delivery) }
  }

  @contacts.retain(((_, to), contact) => not simulation.is_down(to) and now - contact.heard_at <= 5)
  for entry in log {
    if entry.event is :took(_, from) { @handovers[(from, entry.server)].taken = now }
  }

  for server in servers {
    for peer in @open_disks(simulation, server) {
      @contacts.retain((ends, _) => ends != (peer, server))
      @handovers.retain((ends, _) => ends != (peer, server) and ends != (server, peer))
    }
  }

  for entry in log {
    if entry.event is :gave(cargo, to, _) {
      edit handover = @handovers.get_or_insert((entry.server, to), Handover { sent: now })
      expect handover.sent == now  // One parcel at a time goes to each peer.
      handover.names.append(cargo.travelers.map(traveler => traveler.name))
    }
  }

  rules = simulation.world.rules
  @strays.push(strays_in(after, rules))
  for name, character in after.characters {
    :on(server) = after.places[name] else continue
    for peer in @watchers(server, character.at, rules) {
      @mirrored.get_or_insert((server, peer, now), []).push((now, name, server))
    }
  }

  for (from, to), handover in @handovers {
    if now - handover.sent > 5 { continue }
    for name in handover.names {
      for peer in @watchers(from, @history[handover.sent].characters[name].at, rules) {
        if peer == to { continue }
        @mirrored.get_or_insert((from, peer, now), []).push((handover.sent, name, to))
      }
    }
  }
}

// Returns the peers whose disks this server tries in this tick, and finds unlocked.
pub fn Knowledge.open_disks(self, simulation: Simulation, server: ServerId) -> List<ServerId> {
  wait = simulation.world.rules.takeover_after else return []
  if simulation.is_down(server) { return [] }
  simulation.world.servers().filter(peer => {
    simulation.is_down(peer) and (@silent_since.get((peer, server)) else 0) + wait <= simulation.now
  })
}

// Returns the tick of the news that a server holds from this peer.
pub fn Knowledge.latest_news(self, peer: ServerId, server: ServerId) -> Int? {
  @contacts.get((peer, server))?.news_of
}

// Whether a parcel from an earlier tick had no receipt in this one.
pub fn Knowledge.awaited_receipt(self, server: ServerId, peer: ServerId, now: Int) -> Bool {
  @handovers.get((server, peer)) is some(handover) and handover.sent < now
}

// Returns the server and tile of each character who is past its server's margin.
fn strays_in(found: Census, rules: Rules) -> List<(ServerId, Tile)> {
  found.characters.filter_map((name, character) => {
    place = found.places[name]
    :on(server) = place else return none
    nearby = cells_within(rules.margin, character.at, rules.grid)
    if nearby.any(cell => found.cells[cell] == place) { none } else { (server, character.at) }
  })
}

// Returns the peers who can see this tile, as far as this server has heard. Some may come twice.
fn Knowledge.watchers(self, server: ServerId, at: Tile, rules: Rules) -> List<ServerId> {
  present = @history[@history.size - 1]
  var peers = cells_within(rules.margin + 2, at, rules.grid)
    .filter(cell => present.cells[cell] != :on(server))
    .filter_map(cell => @believed_owner(server, cell))
  for (from, to), contact in @contacts {
    if to != server { continue }
    for (owner, tile) in @strays[contact.news_of] {
      if owner == from and are_within(3, tile, at) { peers.push(from) }
    }
  }

  peers
}

fn Knowledge.hear(edit self, delivery: Delivery) {
  Delivery { from, to, sent, arrives } = delivery
  @silent_since[(from, to)] = arrives
  news_of = max(sent, @contacts.get((from, to))?.news_of else 0)
  @contacts[(from, to)] = Contact { news_of, heard_at: arrives }
  if @handovers.get((to, from))?.taken is some(taken) and taken <= sent {
    @handovers.swap_remove((to, from))
  }
}

// Returns the peer that had the cell most lately, as far as this server has heard.
fn Knowledge.believed_owner(self, server: ServerId, cell: Cell) -> ServerId? {
  var owner: ServerId? = none, latest = -1
  for (from, to), contact in @contacts {
    if to == server and contact.news_of > latest {
      if @history[contact.news_of].cells[cell] != :on(from) { continue }
      owner = from
      latest = contact.news_of
    }
  }

  owner
}

// Whether the latest news from the tile's owner shows the pile empty by now. Like shadows, items
// are first told of in the packets of tick 1.
pub fn Knowledge.has_heard_is_missing(self, server: ServerId, pile: Pile, grid: Grid) -> Bool {
  owner = @believed_owner(server, grid.cell_of(pile.at)) else return false
  tick = @contacts[(owner, server)].news_of
  now = @history.size - 1
  tick >= 1 and not lying_in(now, @history[tick].untaken).has(pile)
}

// Returns what peers have mirrored to a server, and those whom it's handing over itself.
pub fn Knowledge.pictures(self, server: ServerId) -> List<Picture> {
  var pictures = List<Picture>()
  for (from, to), contact in @contacts {
    if to != server { continue }
    pictures.extend(@mirrored.get((from, to, contact.news_of)) else continue)
  }

  for (from, to), handover in @handovers {
    if from == server {
      pictures.append(handover.names.map(name => (handover.sent, name, to)))
    }
  }

  pictures
}
