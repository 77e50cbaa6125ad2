// All the servers, and the packets that are on their way between them.
import ./events { Event }
import ./holdings { Holdings }
import ./server { Packet, Server }
import ./world { ServerId, World }

pub data Flight { packet: Packet, arrives: Int }

pub type Cluster {
  pub readonly servers: Map<ServerId, Server>,
  pub readonly flights: List<Flight> = [],
}

pub fn Cluster.new(world: World) -> Cluster {
  Cluster { servers: Map.of(world.servers(), id => (id, Server.new(id, world))) }
}

// Gives a packet to its server. It stays in flight until `drop_flights` removes it.
pub fn Cluster.deliver(edit self, flight: Size, now: Int) -> Event? {
  packet = @flights[flight].packet
  @servers[packet.to].receive(packet, now)
}

pub fn Cluster.drop_flights(edit self, due_by: Int) {
  @flights.retain(flight => flight.arrives > due_by)
}

pub fn Cluster.crash(edit self, id: ServerId) { @servers[id].crash() }

pub fn Cluster.take_turn(edit self, id: ServerId, now: Int) -> List<Event> {
  @servers[id].take_turn(now)
}

// Sends a server's packets. `arrivals` gives the ticks at which each one reaches its peer.
pub fn Cluster.broadcast(edit self, id: ServerId, now: Int, arrivals: fn(ServerId) -> List<Int>) {
  for packet in @servers[id].packets(@servers.keys(), now) {
    for arrives in arrivals(packet.to) { @flights.push(Flight { packet, arrives }) }
  }
}

// Where a character or a cell is.
pub type Place = on(ServerId) | between(from: ServerId, to: ServerId)

// Returns what each server holds, and each parcel that hasn't been accepted yet. No server could
// work this out, so it's only for those who watch the simulation.
pub fn Cluster.places(self) -> List<(Place, Holdings)> {
  var places = List<(Place, Holdings)>()
  for from, sender in @servers {
    places.push((:on(from), sender.ledger.holdings))
    for to, receiver in @servers {
      link = sender.ledger.link(to)
      if link.parcel is some(parcel) and link.sent > receiver.ledger.link(from).received {
        places.push((:between(from, to), parcel))
      }
    }
  }

  places
}
