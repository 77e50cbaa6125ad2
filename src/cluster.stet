// All the servers, and the packets that are on their way between them.
import ./events { Event }
import ./server { Packet, Server }
import ./world { ServerId, World }

pub data Flight { packet: Packet, arrives: Int }

pub type Cluster {
  pub readonly servers: Map<ServerId, Server>,
  pub readonly flights: List<Flight> = [],
}

pub fn Cluster.new(world: World) -> Cluster {
  Cluster { servers: Map.of(world.servers(), id => (id, Server.new(id, world))) }
}

// Gives a packet to its server. It stays in flight until `drop_flights` removes it.
pub fn Cluster.deliver(edit self, flight: Size, now: Int) -> Event? {
  packet = @flights[flight].packet
  @servers[packet.to].receive(packet, now)
}

pub fn Cluster.drop_flights(edit self, due_by: Int) {
  @flights.retain(flight => flight.arrives > due_by)
}

pub fn Cluster.take_turn(edit self, id: ServerId, now: Int) -> List<Event> {
  @servers[id].take_turn(now)
}

// Sends a server's packets. `arrivals` gives the ticks at which each one reaches its peer.
pub fn Cluster.broadcast(edit self, id: ServerId, now: Int, arrivals: fn(ServerId) -> List<Int>) {
  for packet in @servers[id].packets(@servers.keys(), now) {
    for arrives in arrivals(packet.to) { @flights.push(Flight { packet, arrives }) }
  }
}
