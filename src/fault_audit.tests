// Checks that crashes and cuts come when they should, and that nobody plays on a downed server or
// in transit.
import ./census { Census }
import ./network { Conditions }
import ./simulation { Simulation }
import ./world { Period }

// A scripted crash or cut holds for all of its period. Any other fault takes chance.
pub fn check_faults(simulation: Simulation, conditions: Conditions) {
  (world, now) = (simulation.world, simulation.now)
  sent = simulation.cluster.flights.filter_map(flight => {
    if flight.packet.news.tick == now { (flight.packet.from, flight.packet.to) } else { none }
  })

  for from in world.servers() {
    is_crashed = world.crashes.any(crash => crash.server == from and covers(crash.period, now))
    if is_crashed or conditions.crashes == 0 { expect simulation.is_down(from) == is_crashed }

    for to in world.servers() {
      is_cut = world.cuts.any(cut => {
        covers(cut.period, now) and [(from, to), (to, from)].has(cut.ends)
      })

      is_open = from != to and not is_cut and not simulation.is_down(from)
      if not is_open or conditions.loss == 0 { expect sent.has((from, to)) == is_open }
    }
  }
}

fn covers(period: Period, tick: Int) -> Bool { 0 <= tick - period.start < period.ticks }

// Shadows of these characters may be all around, but no running server controls them.
pub fn check_out_of_play(simulation: Simulation, before: Census, after: Census) {
  for name, place in after.places {
    is_in_play = place is :on(id) and not simulation.is_down(id)
    if not is_in_play and before.places[name] == place {
      expect before.characters[name] == after.characters[name]
    }
  }
}
