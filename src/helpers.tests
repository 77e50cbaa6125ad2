import ./character { Character }
import ./events { Entry }
import ./network { Conditions }
import ./picture
import ./simulation { Simulation }
import ./world { ServerId }
import ./world_file

pub const rough = Conditions { max_delay: 4, loss: 30, duplication: 20, crashes: 2 }

// Starts an open field of three cells. A has columns 0 to 9, B has 10 to 19, and C has 20 to 29.
pub fn start(script: Str, conditions: Conditions = Conditions {}, seed: Int = 1) -> Simulation {
  terrain = "terrain {".".repeat(30)}\n".repeat(5)
  world = world_file.parse("{terrain}cell 10 by 5\nowners ABC\n{script}")
  Simulation.new(world, conditions, seed)
}

pub fn run(edit simulation: Simulation, ticks: Int) -> List<Entry> {
  var log = List<Entry>()
  for _ in 0..ticks { log.append(simulation.tick()) }
  log
}

pub fn lines(log: [Entry]) -> List<Text> { log.map(entry => copy entry.text().trim()) }
pub fn handovers(log: [Entry]) -> Int { log.count(entry => entry.event is :gave(_, _, _)) }

// Runs both up to and including this tick.
pub fn check_same_output(edit one: Simulation, edit other: Simulation, last_tick: Int) {
  while one.now < last_tick {
    expect lines(one.tick()) == lines(other.tick())
    expect picture.draw(one) == picture.draw(other)
  }
}

pub fn controllers(simulation: Simulation, name: Str) -> List<ServerId> {
  simulation.cluster.servers.filter((_, each) => each.ledger.holdings.characters.has(name)).keys()
}

pub fn character(simulation: Simulation, name: Str) -> Character {
  [id] = controllers(simulation, name) else panic("expected one server to control {name}")
  simulation.cluster.servers[id].ledger.holdings.characters[name]
}

pub fn shadow_names(simulation: Simulation, server: ServerId) -> List<Text> {
  simulation.cluster.servers[server].shadows().map(sighting => sighting.shadow.name)
}
