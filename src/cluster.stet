// All the servers, and the packets that are on their way between them.
part proofs/cluster

import ./custody {
  after_takeover, are_links_in_step, contents, has_no_new_item, is_anywhere, is_at, is_genuine,
  is_intact, is_untaken, link, spares_the_fallen,
}
import ./events { Event, tells_of_miss }
import ./grid { Grid }
import ./holdings { Asset, Holdings }
import ./items { Item }
import ./server { Packet, Server }
import ./setup { first_holder, is_as_supplied }
import ./world { ServerId, World }

pub data Flight { packet: Packet, arrives: Int }

pub type Cluster {
  pub readonly servers: Map<ServerId, Server>,
  pub readonly flights: List<Flight> = [],
  grid: ProofOnly<Grid>,
}
  // **One controller.** No character or cell is in two places, be they servers or parcels.
  claim every asset: Asset, place: Place, other: Place {
    if is_at(@servers, place, asset) and is_at(@servers, other, asset) { place == other }
  }

  // **Nothing is lost or made up,** by any method, including one that's added later.
  claim every method {
    every asset: Asset {
      is_anywhere(@servers, asset) == is_anywhere(old @servers, asset)
    }
  }

  // **Exact inventory.** Only a turn changes anything about a character or a cell.
  claim every method except [take_turn] {
    every asset: Asset, origin: Place, place: Place {
      if is_at(old @servers, origin, asset) and is_at(@servers, place, asset) {
        is_intact(old @servers, origin, @servers, place, asset)
      }
    }
  }

  // **Nothing is taken from a running server.** All that it holds stays, unless a turn hands it on.
  claim every method except [take_turn] {
    every id: ServerId, asset: Asset {
      if (old @servers).get(id) is some(server)
          and server.is_running()
          and is_at(old @servers, :on(id), asset) {
        is_at(@servers, :on(id), asset)
      }
    }
  }

  // These keep it so, whichever packet is delivered next.
  claim every id, server in @servers { server.id == id }
  claim are_links_in_step(@servers)
  claim every flight in @flights { is_genuine(@servers, flight.packet) }

  // **The fallen don't fight.** No attack is by or on one of them, on any server or in any parcel.
  claim spares_the_fallen(@servers)

  // **News that an item isn't there is true,** however old it is, in flight or once it's heard.
  // That goes for items that have appeared since it was sent, and those that are still to.
  claim every _, server in @servers { server.rules.grid == @grid }
  claim every flight in @flights {
    every item: Item {
      if flight.packet.news.denies(item.pile(), item.from, @grid) {
        not is_untaken(@servers, item, @grid)
      }
    }
  }

  claim every _, server in @servers {
    every item: Item {
      if server.peers.have_denied(item.pile(), item.from, @grid) {
        not is_untaken(@servers, item, @grid)
      }
    }
  }

pub fn Cluster.new(world: World) -> Cluster {
  // Everything starts on the server that the world gives it to.
  claim every asset: Asset {
    if first_holder(world, asset) is some(id) { is_at(result.servers, :on(id), asset) }
  }

  // There's nothing else, and it's all just as the world describes it.
  claim every asset: Asset, place: Place {
    if contents(result.servers, place) is some(holdings) and holdings.has(asset) {
      is_as_supplied(world, holdings, asset)
    }
  }

  claim every _, server in result.servers { server.rules == world.rules }

  var servers = Map<ServerId, Server>()
  ids = world.servers()
  for index, id in ids {
    invariant every done in ids[..index] { servers.has(done) }
    invariant every key, server in servers {
      server.id == key
        and server.ledger.links.is_empty()
        and server.peers.heard.is_empty()
        and every asset: Asset {
          server.ledger.holdings.has(asset) == (first_holder(world, asset) == key)
        }
    }

    invariant every _, server in servers {
      server.rules == world.rules and every asset: Asset {
        if server.ledger.holdings.has(asset) {
          is_as_supplied(world, server.ledger.holdings, asset)
        }
      }
    }

    servers[id] = Server.new(id, world)
  }

  Cluster { servers, grid: proof_only(world.rules.grid) }
}

// Gives a packet to its server. It stays in flight until `drop_flights` removes it.
pub fn Cluster.deliver(edit self, flight: Size, now: Int) -> Event? {
  // **Nothing is lost or changed.** Everything stays where it is or arrives, exactly as it was.
  claim every asset: Asset, place: Place {
    if is_at(old @servers, place, asset) {
      is_intact(old @servers, place, @servers, place, asset)
        or (place is :between(_, end) and is_intact(old @servers, place, @servers, :on(end), asset))
    }
  }

  packet = @flights[flight].packet
  event = @servers[packet.to].receive(packet, now)

  // Only two places can have changed: the receiver, and the parcel that was on its way there.
  spec (from, to) = (packet.from, packet.to)
  prove every a: ServerId, b: ServerId {
    (a == to and b == from) or identical(link(@servers, a, b), link(old @servers, a, b))
  }

  prove every id: ServerId {
    id == to or identical(contents(@servers, :on(id)), contents(old @servers, :on(id)))
  }

  prove every a: ServerId, b: ServerId {
    (a == from and b == to)
      or identical(contents(@servers, :between(a, b)), contents(old @servers, :between(a, b)))
  }

  // What the receiver had wasn't in the parcel too, so unpacking it overwrites nothing.
  prove every asset: Asset {
    if is_at(old @servers, :on(to), asset) {
      not is_at(old @servers, :between(from, to), asset)
        and is_intact(old @servers, :on(to), @servers, :on(to), asset)
    }
  }

  prove every asset: Asset {
    if is_at(old @servers, :between(from, to), asset) {
      is_intact(old @servers, :between(from, to), @servers, :between(from, to), asset)
        or is_intact(old @servers, :between(from, to), @servers, :on(to), asset)
    }
  }

  prove every item: Item {
    if is_untaken_at(@servers, :on(to), item, @grid) {
      is_untaken_at(old @servers, :on(to), item, @grid)
        or is_untaken_at(old @servers, :between(from, to), item, @grid)
    }
  } by {
    // Its cell is just as it was, here or in the parcel. The prover is slow to find this by itself.
    asset = Asset.cell(@grid.cell_of(item.at))
    prove is_intact(old @servers, :on(to), @servers, :on(to), asset)
      or is_intact(old @servers, :between(from, to), @servers, :on(to), asset)
  }

  proof no_item_is_new(:between(from, to), old @servers, @servers, @grid)

  // A parcel arrives whole, so nobody's foe is left behind or changed.
  prove every name: Text, place: Place {
    if is_at(@servers, place, :character(name)) {
      is_at(old @servers, place, :character(name))
        or (place == :on(to)
          and event is not none
          and is_at(old @servers, :between(from, to), :character(name)))
    }
  }

  proof fallen_stay_spared(old @servers, @servers)
  event
}

pub fn Cluster.drop_flights(edit self, due_by: Int) {
  claim identical(@servers, old @servers)

  @flights.retain(flight => flight.arrives > due_by)
}

pub fn Cluster.crash(edit self, id: ServerId) {
  claim every place: Place {
    identical(contents(@servers, place), contents(old @servers, place))
  }

  @servers[id].crash()
  prove has_no_new_item(old @servers, @servers, @grid)
}

pub fn Cluster.restart(edit self, id: ServerId, now: Int) {
  claim every place: Place {
    identical(contents(@servers, place), contents(old @servers, place))
  }

  @servers[id].restart(now)
  prove has_no_new_item(old @servers, @servers, @grid)
}

// Has a server try a peer's disk, if that peer has been silent for long enough.
pub fn Cluster.try_disk(edit self, id: ServerId, peer: ServerId, now: Int) -> Event? {
  // **A running server's disk is locked.** Trying it changes nothing, and nor does a try that's
  // early.
  spec is_taken = (old @servers)[id].suspects(peer, now) and not (old @servers)[peer].is_running()
  claim is_taken or (result is none and identical(@servers, old @servers))

  // **A takeover gets all** that's on the disk or between the two, just as it was, and nothing
  // else.
  claim every asset: Asset, place: Place {
    if is_taken and is_at(old @servers, place, asset) {
      is_intact(old @servers, place, @servers, after_takeover(place, id, peer), asset)
    }
  }

  if not @servers[id].suspects(peer, now) or @servers[peer].is_running() { return none }

  ours = @servers[id].ledger.link(peer)
  theirs = @servers[peer].ledger.link(id)
  estate = @servers[peer].surrender(id, ours, now)
  event = @servers[id].take_over(peer, theirs, estate, now)

  prove id != peer
  prove every a: ServerId, b: ServerId {
    (a == id and b == peer)
      or (a == peer and b == id)
      or identical(link(@servers, a, b), link(old @servers, a, b))
  }

  prove every place: Place {
    after_takeover(place, id, peer) == :on(id)
      or identical(contents(@servers, place), contents(old @servers, place))
  }

  prove every asset: Asset, place: Place {
    if is_at(@servers, place, asset) { after_takeover(place, id, peer) == place }
  }

  prove every asset: Asset {
    is_at(@servers, :on(id), asset)
      == (is_at(old @servers, :on(id), asset)
        or is_at(old @servers, :on(peer), asset)
        or is_at(old @servers, :between(id, peer), asset)
        or is_at(old @servers, :between(peer, id), asset))
  }

  // No two of the four places had the same asset, so joining them overwrites nothing.
  prove every asset: Asset {
    if is_at(old @servers, :between(id, peer), asset) {
      is_intact(old @servers, :between(id, peer), @servers, :on(id), asset)
    }
  }

  prove every asset: Asset {
    if is_at(old @servers, :between(peer, id), asset) {
      not is_at(old @servers, :between(id, peer), asset)
        and is_intact(old @servers, :between(peer, id), @servers, :on(id), asset)
    }
  }

  prove every asset: Asset {
    if is_at(old @servers, :on(peer), asset) {
      not is_at(old @servers, :between(id, peer), asset)
        and not is_at(old @servers, :between(peer, id), asset)
        and is_intact(old @servers, :on(peer), @servers, :on(id), asset)
    }
  }

  prove every asset: Asset {
    if is_at(old @servers, :on(id), asset) {
      not is_at(old @servers, :between(id, peer), asset)
        and not is_at(old @servers, :between(peer, id), asset)
        and not is_at(old @servers, :on(peer), asset)
        and is_intact(old @servers, :on(id), @servers, :on(id), asset)
    }
  }

  proof takeover_keeps_invariants(old @servers, @servers, id, peer, @grid)
  event
}

pub fn Cluster.take_turn(edit self, id: ServerId, now: Int) -> List<Event> {
  // **Nothing is lost.** What the server had is still there, or is on its way to a peer.
  claim every asset: Asset {
    if is_at(old @servers, :on(id), asset) {
      is_at(@servers, :on(id), asset)
        or any to: ServerId { is_at(@servers, :between(id, to), asset) }
    }
  }

  // **Shadows are read-only.** The turn changes no character or cell that's anywhere else.
  claim every asset: Asset, place: Place {
    if place != :on(id) and is_at(old @servers, place, asset) {
      is_intact(old @servers, place, @servers, place, asset)
    }
  }

  // **Exact inventory.** No item is lost or copied, in play or on the way into a parcel.
  claim @servers[id].ledger.keeps_items((old @servers)[id].ledger, @servers[id].rules.grid, now)

  // **Pacing** causes no handover, and only a crowd or a debt costs a server a cell.
  claim @servers[id].turn_since((old @servers)[id], now).keeps_pacers()
  claim @servers[id].turn_since((old @servers)[id], now).keeps_cells()

  // **Giving back.** A cell that's owed goes back as soon as that can be done, whatever the loads.
  claim @servers[id].turn_since((old @servers)[id], now).gives_back()

  // **Crossing.** Whoever is past the margin is handed over as soon as that can be done.
  claim @servers[id].turn_since((old @servers)[id], now).sends_strays()
  claim @servers[id].peers.keeps_recent_news((old @servers)[id].peers, now)

  // **Nobody is told that it finds no item** while one of that name lies on its tile.
  claim every name: Text, item: Item {
    if tells_of_miss(result, (old @servers)[id].ledger.holdings, name, item, now) {
      not is_untaken(@servers, item, @grid)
    }
  }

  events = @servers[id].take_turn(now)

  // Whatever is somewhere new has come from this server. This spares the prover a long search.
  prove every asset: Asset, place: Place {
    if is_at(@servers, place, asset) {
      is_at(old @servers, place, asset) or is_at(old @servers, :on(id), asset)
    }
  }

  spec (was, ledger) = ((old @servers)[id].ledger, @servers[id].ledger)
  prove every item: Item, place: Place {
    if is_untaken_at(@servers, place, item, @grid) {
      (place != :on(id) and is_untaken_at(old @servers, place, item, @grid))
        or ledger.still_has(was, item, @grid)
    }
  }

  proof no_item_is_new(:on(id), old @servers, @servers, @grid)
  prove every item: Item {
    if was.holdings.cells.has(@grid.cell_of(item.at)) and not ledger.still_has(was, item, @grid) {
      not is_untaken(@servers, item, @grid)
    }
  } by {
    owner_knows_best(old @servers, id, item, @grid)
  }

  events
}

// Sends a server's packets. `arrivals` gives the ticks at which each one reaches its peer.
pub fn Cluster.broadcast(edit self, id: ServerId, now: Int, arrivals: fn(ServerId) -> List<Int>) {
  claim identical(@servers, old @servers)

  prove every item: Item {
    if @servers.get(id) is some(sender) and sender.ledger.holdings.lacks(item, @grid) {
      not is_untaken(@servers, item, @grid)
    }
  } by {
    owner_knows_best(@servers, id, item, @grid)
  }

  for packet in @servers[id].packets(@servers.keys(), now) {
    for arrives in arrivals(packet.to) { @flights.push(Flight { packet, arrives }) }
  }
}

// Where a character or a cell is.
pub type Place = on(ServerId) | between(from: ServerId, to: ServerId)

// Returns what each server holds, and each parcel that hasn't been accepted yet. No server could
// work this out, so it's only for those who watch the simulation.
pub fn Cluster.places(self) -> List<(Place, read Holdings)> {
  var places = List<(Place, read Holdings)>()
  for from, sender in @servers {
    places.push((:on(from), sender.ledger.holdings))
    for to, receiver in @servers {
      link = sender.ledger.links.get(to) else continue
      if link.parcel is some(parcel) and link.sent > receiver.ledger.link(from).received {
        places.push((:between(from, to), parcel.value))
      }
    }
  }

  places
}
