// Runs a world, and checks the rules of NOTES.md from outside after every tick. The checks are in
// the files whose names end in _audit.
import ./census { census }
import ./crowd_audit { check_redraws }
import ./fault_audit { check_faults, check_out_of_play }
import ./fight_audit { check_fights, check_meetings }
import ./knowledge { Knowledge }
import ./log_audit { check_border_steps, check_log }
import ./network { Conditions }
import ./pickup_audit { check_news_of_items, check_takes }
import ./random_worlds { Extras, any_simulation }
import ./shadow_audit { check_nobody_vanishes, check_shadows }
import ./simulation { Simulation }
import ./takeover_audit { Owed }
import ./world { ServerId }

pub fn audit(seed: Int, conditions: Conditions, extras: Extras, ticks: Int = 100) {
  var simulation = any_simulation(seed, conditions, extras)
  audit_run(edit simulation, conditions, extras, ticks)
}

pub fn audit_run(edit simulation: Simulation, conditions: Conditions, extras: Extras, ticks: Int) {
  var before = census(simulation)
  var knowledge = Knowledge.new(simulation, before)
  var last_redraws = Map<ServerId, Int>(), owed = Owed.new()
  for _ in 0..ticks {
    log = simulation.tick()
    after = census(simulation)
    knowledge.follow_tick(simulation, log, after)
    check_shadows(simulation, knowledge)
    if conditions == Conditions {} and not extras.has_faults {
      check_nobody_vanishes(simulation, knowledge.history)
    }

    check_faults(simulation, conditions)
    owed.check_tick(simulation, knowledge, before, log)
    check_redraws(edit last_redraws, log)
    check_out_of_play(simulation, before, after)
    check_fights(simulation, before, log, after)
    check_meetings(knowledge.history, log)
    check_news_of_items(simulation, after)

    check_takes(simulation, knowledge, before, log, after)
    check_border_steps(simulation, before, log, after)
    check_log(simulation, before, log, after)
    before = after
  }
}
