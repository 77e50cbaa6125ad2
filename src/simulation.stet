// Runs a cluster a tick at a time, over a simulated network.
import random
import ./borders { Borders }
import ./cluster { Cluster }
import ./events { Entry, Event }
import ./network { Conditions, Network }
import ./world { ServerId, World }

pub type Simulation {
  pub readonly world: World,
  pub readonly cluster: Cluster,
  pub readonly now: Int = 0,
  network: Network,
  borders: Borders,
  down_until: Map<ServerId, Int> = Map(),  // The tick at which each crashed server restarts.
}

pub fn Simulation.new(take world: World, conditions: Conditions, seed: Int) -> Simulation {
  cluster = Cluster.new(world)
  network = Network.new(conditions, random.new(seed))
  borders = Borders.new(world)
  var simulation = Simulation { world, cluster, network, borders }
  for id in simulation.cluster.servers.keys() { simulation.broadcast(id) }
  simulation
}

// Runs the next tick, and returns what happened in it.
pub fn Simulation.tick(edit self) -> List<Entry> {
  @now += 1
  var log = List<Entry>()
  for server in @cluster.servers.keys() {
    if @crash_or_restart(server) is some(event) { @record(server, event, edit log) }
  }

  @deliver_packets(edit log)
  servers = @cluster.servers.keys()
  for server in servers {
    if @is_down(server) { continue }
    for peer in servers {
      if @cluster.try_disk(server, peer, @now) is some(event) { @record(server, event, edit log) }
    }

    for event in @cluster.take_turn(server, @now) { @record(server, event, edit log) }
    @broadcast(server)
  }

  log
}

fn Simulation.record(edit self, server: ServerId, take event: Event, edit log: List<Entry>) {
  @borders.record(Entry { tick: @now, server, event }, edit log)
}

pub fn Simulation.is_down(self, server: ServerId) -> Bool {
  not @cluster.servers[server].is_running()
}

// A scripted crash of a server that's already down just keeps it down for longer.
fn Simulation.crash_or_restart(edit self, server: ServerId) -> Event? {
  was_down = @is_down(server)
  var restart = @down_until.get(server) else (@now + (@network.random_crash() else 0))
  for crash in @world.crashes {
    if crash.server == server and crash.period.start == @now {
      restart = max(restart, @now + crash.period.ticks)
    }
  }

  if restart == @now {
    if not was_down { return none }
    @down_until.swap_remove(server)
    @cluster.restart(server, @now)
    return :restarted
  }

  @down_until[server] = restart
  if was_down { return none }
  @cluster.crash(server)
  :crashed
}

fn Simulation.deliver_packets(edit self, edit log: List<Entry>) {
  for flight in 0..@cluster.flights.size {
    if @cluster.flights[flight].arrives > @now { continue }
    server = @cluster.flights[flight].packet.to
    if @is_down(server) { continue }
    event = @cluster.deliver(flight, @now) else continue
    @record(server, event, edit log)
  }

  @cluster.drop_flights(@now)
}

fn Simulation.broadcast(edit self, from: ServerId) {
  @cluster.broadcast(from, @now, to => {
    if @world.is_cut(from, to, @now) { [] } else { @network.arrivals(@now) }
  })
}
