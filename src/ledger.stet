// The handover protocol, and the state that a server keeps on disk for it.
//
// A sender gives up what it hands over before anything is sent. It keeps the parcel, and sends it
// again until it hears that it has arrived. Parcels are numbered, so the receiver accepts each one
// just once. A parcel is only ever taken back in a takeover, which has both ledgers at hand.
import ./grid { Grid }
import ./holdings { Asset, Holdings, Selection }
import ./items { Item }
import ./world { ServerId }

// One server's side of its dealings with another. Every packet carries a copy, which is both the
// offer of its latest parcel and the receipt for the other's. The copies share the parcel, since
// one that's given back may hold most of the map.
pub data Link {
  sent: Size = 0,
  received: Size = 0,
  parcel: Frozen<Holdings>? = none,  // Parcel number `sent`, until it's known to have arrived.
  packed_at: Int = 0,                // The tick at which that parcel was packed.
}

pub type Ledger { pub holdings: Holdings, pub readonly links: Map<ServerId, Link> = Map() }

pub fn Ledger.new(take holdings: Holdings) -> Ledger { Ledger { holdings } }

pub fn Ledger.link(self, peer: ServerId) -> Link { @links.get(peer) else Link {} }

pub spec fn Ledger.keeps_other_links(self, before: Ledger, peer: ServerId) -> Bool {
  every other: ServerId { other == peer or identical(@link(other), before.link(other)) }
}

// How many items of this name are in the holdings and in the parcels that are being kept.
pub spec fn Ledger.stock(self, item: Text) -> Int {
  @holdings.stock(item) + @links.values().sum(link => link.stock(item))
}

spec fn Link.stock(self, item: Text) -> Int {
  if @parcel is some(parcel) { parcel.stock(item) } else { 0 }
}

pub spec fn Link.unaccepted(self, theirs: Link) -> Holdings? {
  if @sent <= theirs.received { none } else { @parcel }
}

// Only one parcel at a time goes to each peer. So if that peer is down, the characters who are
// waiting to cross stay in play here.
pub fn Ledger.can_send(self, peer: ServerId) -> Bool { @links.get(peer)?.parcel is none }

// Packs what's selected, and returns the parcel.
pub fn Ledger.send(edit self, peer: ServerId, selection: Selection, now: Int) -> Frozen<Holdings> {
  proved require @can_send(peer)
  proved require @holdings.keeps_fights_whole(selection.names)
  claim @link(peer).sent == (old self).link(peer).sent + 1
  claim @link(peer).received == (old self).link(peer).received and @link(peer).packed_at == now
  claim identical(@link(peer).parcel, result) and @keeps_other_links(old self, peer)
  claim @has_divided(old self)
  claim every item: Text { @stock(item) == (old self).stock(item) }

  // What's selected is now in the parcel, unchanged, and no longer here. The rest is untouched.
  claim @link(peer).parcel is some(parcel) and every asset: Asset {
    if selection.has(asset) {
      parcel.agrees((old self).holdings, asset) and not @holdings.has(asset)
    } else {
      @holdings.agrees((old self).holdings, asset) and not parcel.has(asset)
    }
  }

  parcel = Frozen.of(@holdings.split_off(selection))
  edit link = @links.get_or_insert(peer, Link {})
  link.sent += 1
  link.parcel = parcel
  link.packed_at = now
  parcel
}

// The effect of a peer's link: a new parcel is unpacked as it is, and a receipt frees our own.
pub spec fn Ledger.has_taken_in(self, before: Ledger, peer: ServerId, theirs: Link) -> Bool {
  (was, link) = (before.link(peer), @link(peer))
  is_unpacked = if theirs.parcel is some(parcel) and theirs.sent > was.received {
    link.received == theirs.sent and every asset: Asset {
      @holdings.agrees(if parcel.has(asset) { parcel } else { before.holdings }, asset)
    }
  } else {
    link.received == was.received and identical(@holdings, before.holdings)
  }

  is_unpacked
    and link.sent == was.sent
    and (if theirs.received == was.sent {
      link.parcel is none
    } else {
      identical(link.parcel, was.parcel)
    })
    and @keeps_other_links(before, peer)
}

// Takes in a copy of the peer's link, however old, and returns whether it brought a new parcel.
pub fn Ledger.receive(edit self, peer: ServerId, theirs: Link) -> Bool {
  claim result == (theirs.parcel is not none and theirs.sent > (old self).link(peer).received)
  claim @has_taken_in(old self, peer, theirs)

  edit link = @links.get_or_insert(peer, Link {})
  if theirs.received == link.sent { link.parcel = none }

  parcel = theirs.parcel else return false
  if theirs.sent <= link.received { return false }
  link.received = theirs.sent
  @holdings.absorb(parcel)
  true
}

// Whether nothing is left on its way to the peer, and no parcel that it has sent can be accepted.
pub spec fn Ledger.has_cleared(self, before: Ledger, peer: ServerId, theirs: Link) -> Bool {
  link = @link(peer)
  link.parcel is none
    and link.sent == before.link(peer).sent
    and link.received == theirs.sent
    and @keeps_other_links(before, peer)
}

// One side of a takeover, which is done on both ledgers. It moves this side's parcel into `estate`,
// unless the peer has accepted it, and counts all of the peer's as received.
pub fn Ledger.recall(edit self, peer: ServerId, theirs: Link, edit estate: Holdings) {
  claim @has_cleared(old self, peer, theirs) and identical(@holdings, old @holdings)
  claim estate.has_joined(old estate, (old self).link(peer).unaccepted(theirs))

  edit link = @links.get_or_insert(peer, Link {})
  link.received = theirs.sent
  parcel = link.parcel.take() else return
  if link.sent > theirs.received { estate.absorb(parcel) }
}

// Whether the asset is in a parcel for this peer that wasn't there before.
pub spec fn Ledger.has_packed(self, before: Ledger, peer: ServerId, asset: Asset) -> Bool {
  before.link(peer).parcel is none and @link(peer).parcel is some(parcel) and parcel.has(asset)
}

pub spec fn Ledger.has_dated_parcels(self, before: Ledger, now: Int) -> Bool {
  every peer: ServerId {
    if before.link(peer).parcel is none and @link(peer).parcel is not none {
      @link(peer).packed_at == now
    }
  }
}

// Whether what's still here, and each new parcel, has only whole fights from the earlier holdings.
pub spec fn Ledger.has_divided(self, before: Ledger) -> Bool {
  @holdings.is_share_of(before.holdings) and every peer: ServerId {
    if before.link(peer).parcel is none and @link(peer).parcel is some(parcel) {
      parcel.is_share_of(before.holdings)
    }
  }
}

// Whether no attack is by or on someone who has fallen, here or in a new parcel.
pub spec fn Ledger.spares_the_fallen(self, before: Ledger) -> Bool {
  @holdings.spares_the_fallen() and every peer: ServerId {
    if before.link(peer).parcel is none and @link(peer).parcel is some(parcel) {
      parcel.spares_the_fallen()
    }
  }
}

// All that a server's own turn can do to custody. It may start parcels on free links, and each of
// its assets either stays or goes into just one of those.
pub spec fn Ledger.has_only_sent(self, before: Ledger) -> Bool {
  every peer: ServerId {
    (was, link) = (before.link(peer), @link(peer))
    identical(link, was)
      or (was.parcel is none
        and link.parcel is not none
        and link.sent == was.sent + 1
        and link.received == was.received)
  }
    and every asset: Asset {
      if @holdings.has(asset) { before.holdings.has(asset) }
    }
    and every asset: Asset {
      if before.holdings.has(asset) {
        @holdings.has(asset) or any peer: ServerId { @has_packed(before, peer, asset) }
      }
    }
    and every asset: Asset, peer: ServerId {
      if @has_packed(before, peer, asset) {
        before.holdings.has(asset) and not @holdings.has(asset)
      }
    }
    and every asset: Asset, peer: ServerId, other: ServerId {
      if @has_packed(before, peer, asset) and @has_packed(before, other, asset) { peer == other }
    }
}

// All that a server's own turn can do to items, whether their holders stay or are handed over. It
// ends with as many of each as it began with, and only a pickup has changed an inventory.
pub spec fn Ledger.keeps_items(self, before: Ledger, grid: Grid, now: Int) -> Bool {
  every item: Text { @stock(item) == before.stock(item) }
    and every asset: Asset {
      if @holdings.has(asset) { @holdings.keeps_items(before.holdings, asset, grid, now) }
    }
    and every asset: Asset, peer: ServerId {
      if @has_packed(before, peer, asset) {
        @link(peer).parcel is some(parcel) and parcel.keeps_items(before.holdings, asset, grid, now)
      }
    }
}

// Whether such an item is still untaken, in a cell that's here or has just been packed.
pub spec fn Ledger.still_has(self, before: Ledger, item: Item, grid: Grid) -> Bool {
  @holdings.has_untaken(item, grid) or any peer: ServerId {
    before.link(peer).parcel is none
      and @link(peer).parcel is some(parcel)
      and parcel.has_untaken(item, grid)
  }
}

// Whether no item has been put on the ground, here or in a new parcel.
pub spec fn Ledger.has_no_new_item(self, before: Ledger, grid: Grid) -> Bool {
  every item: Item {
    if @still_has(before, item, grid) { before.holdings.has_untaken(item, grid) }
  }
}
