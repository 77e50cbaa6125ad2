// Runs random worlds, and checks the rules of NOTES.md from outside after every tick.
import random
import ./character { Character }
import ./events { Cargo, Entry }
import ./grid { Cell, Tile }
import ./helpers { handovers, run }
import ./network { Conditions }
import ./simulation { Simulation }
import ./world_file

// The map is small, so that characters keep meeting each other and the borders.
const side = 12

fn any_tile(edit rng: random.Rng) -> Text { "{rng.below(side)},{rng.below(side)}" }

fn any_map(edit rng: random.Rng, servers: Int) -> Text {
  cell_side = [1, 3, 4, 6][rng.below(4)]
  var text = "terrain {".".repeat(side)}\n".repeat(side)
  text.add("cell {cell_side} by {cell_side}\nmargin {rng.below(4)}\ncrowd {rng.below(6)}\n")
  for _ in 0..side / cell_side {
    owners = List.filled_by(side / cell_side, _ => "{Char(u8('A') + u8(rng.below(servers)))}")
    text.add("owners {owners.join("")}\n")
  }

  text
}

// A few spots draw everyone, and each has items to race for.
fn any_script(edit rng: random.Rng) -> Text {
  spots = List.filled_by(4, _ => any_tile(edit rng))
  var text = spots.map(spot => "item gem at {spot}\nitem gem at {spot}\n").join("")
  count = rng.between(2, 12)
  for n in 0..count {
    text.add("character c{n} at {any_tile(edit rng)} health {rng.between(1, 40)} carrying own{n}\n")
    text.add("route c{n}")
    for _ in 0..rng.between(1, 6) {
      text.add(match rng.below(4) {
        0 => " {any_tile(edit rng)}"
        1 => " wait {rng.between(1, 5)}"
        2 => " {spots[rng.below(4)]}"
        else => " {spots[rng.below(4)]} take gem"
      })
    }

    for _ in 0..rng.below(4) {
      text.add("\nfight c{n} c{(n + rng.between(1, count - 1)) % count}")
      text.add(" at {rng.between(1, 40)} for {rng.between(1, 12)}")
      if rng.chance(0.5) { text.add(" running") }
    }

    text.add("\n")
  }

  text
}

fn any_simulation(seed: Int, conditions: Conditions) -> Simulation {
  var rng = random.new(seed)
  map = any_map(edit rng, rng.between(2, 5))
  Simulation.new(world_file.parse(map + any_script(edit rng)), conditions, seed)
}

data Census {
  characters: Map<Text, (Place, Character)> = Map(),
  cells: Map<Cell, Place> = Map(),
  items: List<Text> = [],
}

// Finds everything, and checks that nothing is in two places and that no fight is split.
fn census(simulation: Simulation) -> Census {
  var found = Census {}
  for (place, holdings) in simulation.cluster.places() {
    for name, character in holdings.characters {
      expect found.characters.put(name, (place, character)) is none
      found.items.extend(character.inventory)
      if character.attack is some(attack) { expect holdings.characters.has(attack.foe) }
    }

    for cell, items in holdings.cells {
      expect found.cells.put(cell, place) is none
      found.items.append(items.map(item => item.name))
    }
  }

  found.items.sort()
  expect found.characters.size == simulation.world.characters.size
  expect found.cells.size == simulation.world.owners.size
  found
}

// Looks at each tile of the map, and so shares nothing with the planner.
fn is_near(simulation: Simulation, at: Tile, is_owned: fn(Cell) -> Bool) -> Bool {
  rules = simulation.world.rules
  for x in 0..side {
    for y in 0..side {
      cell = Cell { column: x / rules.grid.cell_width, row: y / rules.grid.cell_height }
      is_close = (x - at.x).abs() <= rules.margin and (y - at.y).abs() <= rules.margin
      if is_close and is_owned(cell) { return true }
    }
  }

  false
}

// Applies a tick's log to the census before it, which has to give the census after it.
fn check_log(simulation: Simulation, take replayed: Census, log: [Entry], after: Census) {
  for entry in log {
    here = Place.on(entry.server)
    match entry.event {
      :gave(cargo, to, reason) => {
        if reason is :strayed {
          for traveler in cargo.travelers {
            at = after.characters[traveler.name].1.at
            expect not is_near(simulation, at, cell => replayed.cells[cell] == here)
          }
        }

        replayed.move(cargo, here, :between(entry.server, to))
      }
      :took(cargo, from) => replayed.move(cargo, :between(from, entry.server), here)
      :picked_up(name, item) => {
        edit found = replayed.characters[name]
        expect found.0 == here
        expect replayed.cells[simulation.world.rules.grid.cell_of(found.1.at)] == here
        found.1.inventory.push(item)
      }
      else => {}
    }
  }

  expect replayed.cells == after.cells and replayed.items == after.items
  for name, (place, character) in after.characters {
    expect replayed.characters[name].0 == place
    expect replayed.characters[name].1.inventory == character.inventory
  }
}

fn Census.move(edit self, cargo: Cargo, from: Place, to: Place) {
  for cell in cargo.cells { expect @cells.put(cell, to) == from }
  for traveler in cargo.travelers {
    edit found = @characters[traveler.name]
    expect found.0 == from and found.1.inventory == traveler.inventory
    found.0 = to
  }
}

// Shadows of these characters may be all around, but no running server controls them.
fn check_out_of_play(simulation: Simulation, before: Census, after: Census) {
  for name, (place, character) in after.characters {
    is_in_play = place is :on(id) and not simulation.is_down(id)
    if not is_in_play and before.characters[name].0 == place {
      expect before.characters[name].1 == character
    }
  }
}

const weathers = [
  Conditions {},
  Conditions { max_delay: 3 },
  Conditions { max_delay: 4, loss: 30, duplication: 20, crashes: 2 },
  Conditions { max_delay: 25, loss: 10, duplication: 60, crashes: 10 },
]

test "the rules hold after every tick of a random world" {
  set_time_limit(120s)
  var simulation = any_simulation(each(0..60), weathers[each(0..4)])
  var before = census(simulation)
  for _ in 0..100 {
    log = simulation.tick()
    after = census(simulation)
    check_out_of_play(simulation, before, after)
    check_log(simulation, before, log, after)
    before = after
  }
}

test "a random world plays out its whole script, and then nothing changes hands" {
  set_time_limit(120s)
  conditions = each(Conditions {}, Conditions { max_delay: 3, loss: 10, duplication: 10 })
  var simulation = any_simulation(each(0..100), conditions)
  _ = run(edit simulation, 350)
  expect handovers(run(edit simulation, 30)) == 0

  found = census(simulation)
  for _, (place, character) in found.characters {
    expect is_near(simulation, character.at, cell => found.cells[cell] == place)
    expect character.attack is none
    if character.health == 0 { continue }

    expect character.route.next == character.route.steps.size
    for encounter in character.encounters {
      foe = found.characters[encounter.attack.foe].1
      expect foe.health == 0 or foe.at.distance(character.at) > 2
    }
  }
}

test "on a quick network, walkers keep the same pace as on a single server" {
  var rng = random.new(each(0..30)), script = ""
  for n in 0..8 {
    route = List.filled_by(4, _ => any_tile(edit rng)).join(" ")
    script.add("character c{n} at {any_tile(edit rng)}\nroute c{n} {route} repeat\n")
  }

  var one = Simulation.new(world_file.parse(any_map(edit rng, 1) + script), Conditions {}, 1)
  var many = Simulation.new(world_file.parse(any_map(edit rng, 4) + script), Conditions {}, 1)
  for _ in 0..60 {
    _ = one.tick()
    _ = many.tick()
    found = census(many)
    for name, (_, character) in census(one).characters {
      expect found.characters[name].1 == character
    }
  }
}
