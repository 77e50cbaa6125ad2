// The terms in which the cluster's claims are stated. None of this runs.
import ./cluster { Place }
import ./grid { Grid }
import ./holdings { Asset, Holdings }
import ./items { Item }
import ./ledger { Link }
import ./server { Packet, Server }
import ./world { ServerId }

pub type Servers = Map<ServerId, Server>

pub spec fn link(servers: Servers, from: ServerId, to: ServerId) -> Link {
  if servers.get(from) is some(sender) { sender.ledger.link(to) } else { Link {} }
}

// A parcel stops counting once it has been accepted, though its sender keeps a copy a while longer.
pub spec fn contents(servers: Servers, place: Place) -> Holdings? {
  match place {
    :on(id) => (try servers.get(id)).ledger.holdings
    :between(from, to) => {
      is_accepted = link(servers, from, to).sent <= link(servers, to, from).received
      if is_accepted { none } else { link(servers, from, to).parcel }
    }
  }
}

pub spec fn is_at(servers: Servers, place: Place, asset: Asset) -> Bool {
  contents(servers, place) is some(holdings) and holdings.has(asset)
}

pub spec fn is_anywhere(servers: Servers, asset: Asset) -> Bool {
  any place: Place { is_at(servers, place, asset) }
}

pub spec fn spares_the_fallen(servers: Servers) -> Bool {
  every place: Place {
    if contents(servers, place) is some(holdings) { holdings.spares_the_fallen() }
  }
}

pub spec fn is_untaken_at(servers: Servers, place: Place, item: Item, grid: Grid) -> Bool {
  contents(servers, place) is some(holdings) and holdings.has_untaken(item, grid)
}

// Whether such an item lies on its tile, or will from its tick on, wherever that tile's cell is.
pub spec fn is_untaken(servers: Servers, item: Item, grid: Grid) -> Bool {
  any place: Place { is_untaken_at(servers, place, item, grid) }
}

// Whether no item has been put on the ground anywhere.
pub spec fn has_no_new_item(before: Servers, after: Servers, grid: Grid) -> Bool {
  every item: Item {
    if is_untaken(after, item, grid) { is_untaken(before, item, grid) }
  }
}

// Whether what was at `origin` is now at `place`, without the slightest change.
pub spec fn is_intact(
  before: Servers,
  origin: Place,
  after: Servers,
  place: Place,
  asset: Asset,
) -> Bool {
  contents(before, origin) is some(was)
    and contents(after, place) is some(holdings)
    and holdings.agrees(was, asset)
}

// Where a takeover of `peer` by `taker` leaves what was at this place.
pub spec fn after_takeover(place: Place, taker: ServerId, peer: ServerId) -> Place {
  is_taken = place == :on(peer) or place == :between(peer, taker) or place == :between(taker, peer)
  if is_taken { :on(taker) } else { place }
}

// Nobody has received more parcels than were sent, and only accepted parcels are ever dropped.
pub spec fn are_links_in_step(servers: Servers) -> Bool {
  every from: ServerId, to: ServerId {
    (sender, receiver) = (link(servers, from, to), link(servers, to, from))
    receiver.received == sender.sent
      or (receiver.received == sender.sent - 1 and sender.parcel is not none)
  }
}

// A packet may be any age. But it's never ahead of its sender, and a parcel in it that would be
// accepted is the one that the sender is keeping.
pub spec fn is_genuine(servers: Servers, packet: Packet) -> Bool {
  current = link(servers, packet.from, packet.to)
  packet.from != packet.to
    and packet.link.received <= current.received
    and packet.link.sent <= current.sent
    and (packet.link.sent <= link(servers, packet.to, packet.from).received
      or identical(packet.link.parcel, current.parcel))
}
