// Which characters a server mirrors to each peer, and which shadows it has itself.
import ./grid { Tile }
import ./ledger { Ledger }
import ./peers { Peers, Sighting, patience }
import ./planner
import ./shadow { Shadow }
import ./world { Rules, ServerId, lookout }

// All of a server that its mirroring goes by.
pub data Mirror { ledger: read Ledger, peers: read Peers, rules: Rules }

// Returns the ground around the characters who are past the margin.
pub fn Mirror.watched_tiles(self) -> Set<Tile> {
  var tiles = Set<Tile>()
  for _, character in @ledger.holdings.characters {
    if planner.is_within_margin(@ledger.holdings, character.at, @rules) { continue }
    tiles.extend(@rules.grid.tiles_near(character.at, lookout))
  }

  tiles
}

// Returns the peers that have a cell in sight of this tile, or that watch it.
fn Mirror.watchers_of(self, tile: Tile) -> List<ServerId> {
  var watchers = List<ServerId>()
  for id, peer in @peers.heard {
    if peer.news.watched.has(tile) { watchers.push(id) }
  }

  for cell in @rules.grid.cells_near(tile, @rules.sight()) {
    if not @ledger.holdings.cells.has(cell) and @peers.owner_of(cell) is some(owner) {
      watchers.push_unique(owner)
    }
  }

  watchers
}

pub fn Mirror.shadows_by_peer(self, now: Int) -> Map<ServerId, List<Shadow>> {
  var shadows = Map<ServerId, List<Shadow>>()
  for name, character in @ledger.holdings.characters {
    for peer in @watchers_of(character.at) {
      shadows.get_or_insert(peer, []).push(Shadow.of(name, character, now))
    }
  }

  shadows
}

// Returns the characters in this server's parcels, as they were packed.
fn Mirror.departures(self) -> List<Sighting> {
  var sightings = List<Sighting>()
  for server, link in @ledger.links {
    parcel = link.parcel else continue
    for name, character in parcel.characters {
      shadow = Shadow.of(name, character, link.packed_at)
      sightings.push(Sighting { shadow, server, tick: link.packed_at })
    }
  }

  sightings
}

// A receipt can be held up for long after the character has moved on, so this stops without one.
pub fn Mirror.departures_by_peer(self, now: Int) -> Map<ServerId, List<Sighting>> {
  var by_peer = Map<ServerId, List<Sighting>>()
  for departure in @departures() {
    if now - departure.tick > patience { continue }
    for peer in @watchers_of(departure.shadow.at) {
      if peer != departure.server { by_peer.get_or_insert(peer, []).push(departure) }
    }
  }

  by_peer
}

// Returns the shadows that this server would show its players, by name. They include characters who
// are being handed over, who would otherwise vanish until their new server mirrors them.
pub fn Mirror.shadows(self) -> List<Sighting> {
  var departures = @departures()
  for _, peer in @peers.heard { departures.extend(peer.news.departures) }

  var sightings = @peers.sightings()
  for departure in departures {
    name = departure.shadow.name
    if sightings.get(name) is some(other) and other.tick > departure.tick { continue }
    sightings[name] = departure
  }

  sightings.retain((name, _) => not @ledger.holdings.characters.has(name))
  sightings.values().sorted_by(sighting => sighting.shadow.name[..])
}
