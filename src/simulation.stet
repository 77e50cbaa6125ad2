// Runs a cluster a tick at a time, over a simulated network.
import random
import ./cluster { Cluster }
import ./events { Entry }
import ./network { Conditions, Network }
import ./world { ServerId, World }

pub type Simulation {
  pub readonly world: World,
  pub readonly cluster: Cluster,
  pub readonly now: Int = 0,
  network: Network,
}

pub fn Simulation.new(take world: World, conditions: Conditions, seed: Int) -> Simulation {
  cluster = Cluster.new(world)
  var simulation = Simulation { world, cluster, network: Network.new(conditions, random.new(seed)) }
  for id in simulation.cluster.servers.keys() { simulation.broadcast(id) }
  simulation
}

// Runs the next tick, and returns what happened in it.
pub fn Simulation.tick(edit self) -> List<Entry> {
  @now += 1
  var log = List<Entry>()
  @deliver_packets(edit log)

  for server in @cluster.servers.keys() {
    for event in @cluster.take_turn(server, @now) { log.push(Entry { tick: @now, server, event }) }
    @broadcast(server)
  }

  log
}

fn Simulation.deliver_packets(edit self, edit log: List<Entry>) {
  for flight in 0..@cluster.flights.size {
    if @cluster.flights[flight].arrives > @now { continue }
    server = @cluster.flights[flight].packet.to
    event = @cluster.deliver(flight, @now) else continue
    log.push(Entry { tick: @now, server, event })
  }

  @cluster.drop_flights(@now)
}

fn Simulation.broadcast(edit self, from: ServerId) {
  @cluster.broadcast(from, @now, _ => @network.arrivals(@now))
}
