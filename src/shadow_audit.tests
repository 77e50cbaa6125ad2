// Checks which shadows each server has.
import ./census { Census, cells_within }
import ./grid { Tile }
import ./knowledge { Knowledge }
import ./peers { Sighting }
import ./simulation { Simulation }
import ./world { ServerId }

// A server has a shadow of each character that a peer mirrors to it, or that it's handing over,
// and of nobody else. Each is the latest picture that it has of that character.
pub fn check_shadows(simulation: Simulation, knowledge: Knowledge) {
  now = simulation.now
  for id, server in simulation.cluster.servers {
    if simulation.is_down(id) { continue }

    var expected = Map<Text, (Text, Tile, Int, ServerId)>()
    for (tick, name, source) in knowledge.pictures(id).sorted() {
      if knowledge.history[now].places[name] == :on(id) { continue }
      character = knowledge.history[tick].characters[name]
      expected[name] = (name, character.at, character.health, source)
    }

    found: List<(Text, Tile, Int, ServerId)> = server.shadows()
      .map(each => (each.shadow.name, each.shadow.at, Int(each.shadow.health), each.server))
    expect found == expected.values().sorted_by(each => each.0[..])
  }
}

// On a perfect network, a server shows whoever was in sight of its cells a tick ago, whatever has
// been handed over since. A cell counts once the peers have had time to hear who owns it.
pub fn check_nobody_vanishes(simulation: Simulation, history: [Census]) {
  [earlier, previous, present] = history.last_items(3) else return
  rules = simulation.world.rules
  for id, server in simulation.cluster.servers {
    shown = server.shadows().map(each => each.shadow.name)
    for name, character in previous.characters {
      is_in_sight = cells_within(rules.margin + 2, character.at, rules.grid).any(cell => {
        earlier.cells[cell] == :on(id) and previous.cells[cell] == :on(id)
      })

      if is_in_sight { expect shown.has(name) or present.places[name] == :on(id) }
    }
  }
}

// Once nothing moves, what a server has heard is the truth. So this needs no model of the network.
pub fn check_shadows_at_rest(simulation: Simulation, found: Census) {
  rules = simulation.world.rules
  for id, server in simulation.cluster.servers {
    in_sight = found.characters.filter((name, character) => {
      found.places[name] != :on(id)
        and cells_within(rules.margin + 2, character.at, rules.grid)
          .any(cell => found.cells[cell] == :on(id))
    })

    sightings = server.shadows()
    expect sightings.map(each => each.shadow.name) == in_sight.keys().sorted()
    for Sighting { shadow, server: source, .. } in sightings {
      character = in_sight[shadow.name]
      expect found.places[shadow.name] == :on(source)
        and shadow.at == character.at
        and shadow.health == character.health
    }
  }
}
