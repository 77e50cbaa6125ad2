// Puts random worlds through the audit, and checks how they end up.
import random
import ./audit { audit, audit_run }
import ./census { census }
import ./character { Character }
import ./events { Event, Reason }
import ./grid { Tile }
import ./helpers { handovers, rough, run }
import ./log_audit { is_near }
import ./network { Conditions }
import ./random_worlds {
  Extras, all_extras, any_brawl, any_faults, any_gatherers, any_map, any_melee, any_pacers,
  any_simulation, any_tile, side,
}
import ./shadow_audit { check_shadows_at_rest }
import ./simulation { Simulation }
import ./world { ServerId, World }
import ./world_file

const weathers = [
  Conditions {},
  Conditions { max_delay: 3 },
  rough,
  Conditions { max_delay: 25, loss: 10, duplication: 60, crashes: 10 },
]

test "the rules hold after every tick of a random world" {
  set_time_limit(120s)
  audit(each(0..60), weathers[each(0..4)], Extras {})
}

const faults_and_patrols = Extras { has_faults: true, has_patrols: true }

test "the rules hold with scripted crashes, cut links and repeating routes" {
  set_time_limit(120s)
  audit(each(0..60), weathers[each(0..4)], faults_and_patrols)
}

// This seed is a parameter, so that `stet test --for` tries new worlds.
test "the rules hold with faults and patrols, for any seed" (seed: Int, weather: u8) {
  set_time_limit(120s)
  audit(seed, weathers[weather % 4], faults_and_patrols)
}

const with_takeovers = Extras { ..faults_and_patrols, has_takeovers: true }

test "the rules hold through takeovers" {
  set_time_limit(120s)
  audit(each(0..60), weathers[each(0..4)], with_takeovers)
}

test "the rules hold through takeovers, for any seed" (seed: Int, weather: u8) {
  set_time_limit(120s)
  audit(seed, weathers[weather % 4], with_takeovers)
}

test "the rules hold as items appear, with takeovers and without" {
  set_time_limit(120s)
  extras = Extras { ..all_extras, has_takeovers: each(false, true) }
  audit(each(0..25), weathers[each(0..4)], extras, ticks: 70)
}

test "the rules hold as items appear, for any seed" (seed: Int, weather: u8) {
  set_time_limit(120s)
  audit(seed, weathers[weather % 4], all_extras, ticks: 70)
}

test "with no network faults, nobody stays on a downed server for long while another stays up" {
  set_time_limit(120s)
  seed = each(0..60)
  var world = copy any_simulation(seed, Conditions {}, with_takeovers).world
  world.cuts.clear()
  limit = world.rules.takeover_after else panic("these worlds have a takeover line")
  var simulation = Simulation.new(world, Conditions { crashes: each(0, 3, 15) }, seed)

  // For how many ticks in a row each character has been frozen while that server was up.
  var frozen = Map<(Text, Place, ServerId), Int>()
  for _ in 0..100 {
    _ = simulation.tick()
    earlier = replace(edit frozen, Map())
    for name, place in census(simulation).places {
      if not (place is :on(id) and simulation.is_down(id)) { continue }
      for other in world.servers().filter(other => not simulation.is_down(other)) {
        frozen[(name, place, other)] = (earlier.get((name, place, other)) else 0) + 1
      }
    }

    expect frozen.all((_, ticks) => ticks <= limit)
  }
}

const lossy = Conditions { max_delay: 3, loss: 10, duplication: 10 }

// In this world D hears nothing from E in ticks 375 to 380, long after everyone has stopped.
test "the rules hold when lost packets silence a peer in a world at rest" {
  audit(2423, lossy, Extras {}, ticks: 390)
}

// Otherwise a change to the generator could leave the audit with nothing to look at.
test "the random worlds have every kind of handover, pickups, falls and crashes" {
  var events = List<Event>()
  for seed in 0..20 {
    var simulation = any_simulation(seed, Conditions {}, faults_and_patrols)
    events.append(run(edit simulation, 100).map(entry => entry.event))
  }

  for reason in Reason.all.filter(reason => reason is not :back) {
    expect events.count(event => event is :gave(_, _, given) and given == reason) >= 10
  }

  expect events.count(event => event is :picked_up(_, _)) >= 10
  expect events.count(event => event is :fell(_)) >= 10
  expect events.count(event => event is :crashed) >= 10
}

test "the random worlds with a takeover line have takeovers, and give cells back" {
  var events = List<Event>()
  for seed in 0..20 {
    var simulation = any_simulation(seed, rough, with_takeovers)
    events.append(run(edit simulation, 100).map(entry => entry.event))
  }

  expect events.count(event => event is :took_over(cargo, _) and cargo.cells.size > 1) >= 10
  expect events.count(event => event is :took_over(cargo, _) and cargo.cells.is_empty()) >= 10
  expect events.count(event => event is :gave(cargo, _, :back) and cargo.travelers.size > 1) >= 10
}

test "a random world plays out its whole script, and then nothing changes hands" {
  set_time_limit(120s)
  conditions = each(Conditions {}, Conditions { max_delay: 3, duplication: 10 }, lossy)
  check_comes_to_rest(each(0..100), conditions, Extras { has_faults: each(false, true) })
}

test "a random world comes to rest through takeovers, and no cell is left owed" {
  set_time_limit(120s)
  conditions = each(Conditions {}, Conditions { max_delay: 3, duplication: 10 }, lossy)
  check_comes_to_rest(each(0..60), conditions, Extras { has_faults: true, has_takeovers: true })
}

fn check_comes_to_rest(seed: Int, conditions: Conditions, extras: Extras) {
  var simulation = any_simulation(seed, conditions, extras)
  _ = run(edit simulation, 350)
  expect handovers(run(edit simulation, 30)) == 0

  found = census(simulation)
  for (_, holdings) in simulation.cluster.places() { expect holdings.debts.by_cell.is_empty() }

  // Lost packets can silence a peer for long enough that its shadows are rightly dropped.
  if conditions.loss == 0 { check_shadows_at_rest(simulation, found) }

  for name, character in found.characters {
    expect is_near(simulation, character.at, cell => found.cells[cell] == found.places[name])
    expect character.attack is none
    if character.health == 0 { continue }

    expect character.route.next == character.route.steps.size
    for encounter in character.encounters {
      foe = found.characters[encounter.attack.foe]
      expect foe.health == 0 or foe.at.distance(character.at) > 2
    }
  }
}

fn check_brawl(seed: Int, conditions: Conditions) {
  var rng = random.new(seed)
  world = world_file.parse(any_map(edit rng, 5) + any_brawl(edit rng))
  var simulation = Simulation.new(world, conditions, seed)
  _ = run(edit simulation, 100)
  for _, character in census(simulation).characters { expect character.encounters.is_empty() }
}

test "whoever stands in reach of its foe attacks, wherever the borders and other fights are" {
  set_time_limit(120s)
  check_brawl(each(0..60), each(Conditions {}, lossy))
}

// Chance breaks up a chase between servers, so only a perfect network can keep one going.
test "no brawl on a perfect network turns into a chase between servers" {
  set_time_limit(120s)
  check_brawl(each(60..600), Conditions {})
}

test "no brawl on a perfect network turns into a chase between servers, for any seed" (seed: Int) {
  set_time_limit(120s)
  check_brawl(seed, Conditions {})
}

test "pacers only ever leave with a cell, and the borders around them settle" {
  set_time_limit(120s)
  seed = each(0..60)
  var rng = random.new(seed)
  map = any_map(edit rng, 5)
  world = world_file.parse(map + any_pacers(edit rng, world_file.parse(map).rules.margin))
  var simulation = Simulation.new(world, each(Conditions {}, lossy), seed)
  for entry in run(edit simulation, 200) {
    if entry.event is :gave(_, _, reason) { expect reason == :crowd }
  }

  expect handovers(run(edit simulation, 50)) == 0
}

test "pacers only ever leave with a cell, even through takeovers" {
  set_time_limit(120s)
  seed = each(0..60)
  var rng = random.new(seed)
  map = any_map(edit rng, 5)
  bare = world_file.parse(map)
  script = any_pacers(edit rng, bare.rules.margin) + any_faults(edit rng, bare.servers())
  world = world_file.parse("{map}{script}takeover after {rng.between(1, 8)}")
  var simulation = Simulation.new(world, each(Conditions {}, lossy), seed)
  for entry in run(edit simulation, 250) {
    if entry.event is :gave(_, _, reason) { expect reason is :crowd | :back }
  }

  expect handovers(run(edit simulation, 50)) == 0
}

fn any_gathering(seed: Int) -> World {
  var rng = random.new(seed)
  map = any_map(edit rng, 5)
  world_file.parse(map + any_gatherers(edit rng, world_file.parse(map).rules.margin))
}

test "the rules hold among gatherers, on any network" {
  set_time_limit(120s)
  (seed, conditions) = (each(0..30), weathers[each(0..4)])
  var simulation = Simulation.new(any_gathering(seed), conditions, seed)
  audit_run(edit simulation, conditions, Extras {}, 60)
}

test "the rules hold in a melee, on any network" {
  set_time_limit(120s)
  (seed, conditions) = (each(0..20), weathers[each(0..4)])
  var rng = random.new(seed)
  world = world_file.parse(any_map(edit rng, 4) + any_melee(edit rng))
  var simulation = Simulation.new(world, conditions, seed)
  audit_run(edit simulation, conditions, Extras {}, 40)
}

test "once there's nothing left to take, gatherers stay on their servers and lose no tick" {
  set_time_limit(120s)
  seed = each(0..60)
  var world = any_gathering(seed)
  world.rules.crowd = world.characters.size
  var simulation = Simulation.new(world, Conditions { max_delay: each(1, 4) }, seed)
  _ = run(edit simulation, 100)
  for _ in 0..20 {
    before = census(simulation)
    expect handovers(simulation.tick()) == 0
    for name, character in census(simulation).characters {
      was = before.characters[name]
      expect character.at != was.at or character.route.next != was.route.next
    }
  }
}

test "on a quick network, walkers keep the same pace as on a single server" {
  var rng = random.new(each(0..30)), script = ""
  for n in 0..8 {
    route = List.filled_by(4, _ => any_tile(edit rng)).join(" ")
    script.add("character c{n} at {any_tile(edit rng)}\nroute c{n} {route} repeat\n")
  }

  var one = Simulation.new(world_file.parse(any_map(edit rng, 1) + script), Conditions {}, 1)
  var many = Simulation.new(world_file.parse(any_map(edit rng, 4) + script), Conditions {}, 1)
  for _ in 0..60 {
    _ = one.tick()
    _ = many.tick()
    found = census(many)
    for name, character in census(one).characters {
      expect found.characters[name]
        == Character { ..character, foothold: found.characters[name].foothold }
    }
  }
}

// When an attack starts, and where each character is then.
data Opening { tick: Int, tiles: Map<Text, Tile> }

fn first_attack(take world: World) -> Opening? {
  var simulation = Simulation.new(world, Conditions {}, 1)
  for _ in 0..50 {
    if simulation.tick().any(entry => entry.event is :attacked(_, _)) {
      tiles = Map.of_pairs(census(simulation).characters.map((name, each) => (name, each.at)))
      return Opening { tick: simulation.now, tiles }
    }
  }

  none
}

// Neither is ever past the margin or in a crowd, since a fight can be missed while one of the two
// is in transit, as it can in tick 1. README.md allows that.
test "on a quick network, walkers within their margins fight just where they would on one server" {
  var rng = random.new(each(0..300)), script = ""
  for name in ["ann", "bob"] {
    route = List.filled_by(3, _ => any_tile(edit rng)).join(" ")
    script.add("character {name} at {any_tile(edit rng)}\nroute {name} {route}\n")
  }

  script.add("fight ann bob at {rng.between(2, 12)} for 3")
  var many = world_file.parse(any_map(edit rng, 4) + script)
  many.rules.margin = side
  many.rules.crowd = 2
  (split, whole) =
    (first_attack(many), first_attack(world_file.parse(any_map(edit rng, 1) + script)))
  expect split?.tiles == whole?.tiles

  // The handover takes a tick. None for a fight is sent before tick 3, when a server first hears
  // that its peer sees its character. Nothing else holds a fight up.
  if (split, whole) is (some(late), some(prompt)) {
    expect prompt.tick <= late.tick <= max(prompt.tick, 3) + 1
  }
}
