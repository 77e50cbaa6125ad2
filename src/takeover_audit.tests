// Works out each tick's takeovers by the rules in NOTES.md, and compares them with the log.
import ./census { Census }
import ./events { Entry, Event }
import ./shadow_audit { Knowledge }
import ./simulation { Simulation }

// Each turn begins with the takeovers that are due, and has no others.
pub fn check_takeovers(
  simulation: Simulation,
  knowledge: Knowledge,
  take replayed: Census,
  log: [Entry],
) {
  for entry in log {
    :took(cargo, from) = entry.event else continue
    replayed.move(cargo, :between(from, entry.server), :on(entry.server))
  }

  for server in simulation.world.servers() {
    var expected = List<Event>()
    for peer in knowledge.open_disks(simulation, server) {
      cargo = replayed.seize(server, peer)
      if cargo.cells.size + cargo.travelers.size > 0 { expected.push(:took_over(cargo, peer)) }
    }

    turn = log
      .filter(entry => entry.server == server)
      .map(entry => entry.event)
      .filter(event => event is not :crashed | :restarted | :took(_, _))
    expect turn.first_items(expected.size) == expected
    expect turn.count(event => event is :took_over(_, _)) == expected.size

    for event in turn {
      if event is :picked_up(name, item) { replayed.characters[name].1.inventory.push(item) }
      if event is :gave(cargo, to, _) { replayed.move(cargo, :on(server), :between(server, to)) }
    }
  }
}
