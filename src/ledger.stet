// The handover protocol, and the state that a server keeps on disk for it.
//
// A sender gives up what it hands over before anything is sent, and never takes it back. It keeps
// the parcel, and sends it again until it hears that it has arrived. Parcels are numbered, so the
// receiver accepts each one just once.
import ./holdings { Holdings, Selection }
import ./world { ServerId }

// One server's side of its dealings with another. Every packet carries a copy, which is both the
// offer of its latest parcel and the receipt for the other's.
pub data Link {
  sent: Size = 0,
  received: Size = 0,
  parcel: Holdings? = none,  // Parcel number `sent`, until it's known to have arrived.
}

pub type Ledger { pub holdings: Holdings, pub readonly links: Map<ServerId, Link> = Map() }

pub fn Ledger.new(take holdings: Holdings) -> Ledger { Ledger { holdings } }

pub fn Ledger.link(self, peer: ServerId) -> Link { @links.get(peer) else Link {} }

// Only one parcel at a time goes to each peer. So if that peer is down, the characters who are
// waiting to cross stay in play here.
pub fn Ledger.can_send(self, peer: ServerId) -> Bool { @links.get(peer)?.parcel is none }

pub fn Ledger.send(edit self, peer: ServerId, selection: Selection) {
  require @can_send(peer)

  parcel = @holdings.split_off(selection)
  edit link = @links.get_or_insert(peer, Link {})
  link.sent += 1
  link.parcel = parcel
}

// Takes in a copy of the peer's link, however old, and returns whether it brought a new parcel.
pub fn Ledger.receive(edit self, peer: ServerId, theirs: Link) -> Bool {
  edit link = @links.get_or_insert(peer, Link {})
  if theirs.received == link.sent { link.parcel = none }

  parcel = theirs.parcel else return false
  if theirs.sent <= link.received { return false }
  link.received = theirs.sent
  @holdings.absorb(parcel)
  true
}
