// Checks that each tick's log tells just what happened.
import ./census { Census }
import ./cluster { Place }
import ./events { Entry }
import ./grid { Cell, Tile }
import ./helpers { lines }
import ./random_worlds { side }
import ./simulation { Simulation }
import ./world { ServerId }

// Looks at each tile of the map, and so shares nothing with the planner.
pub fn is_near(simulation: Simulation, at: Tile, is_owned: fn(Cell) -> Bool) -> Bool {
  rules = simulation.world.rules
  for x in 0..side {
    for y in 0..side {
      cell = Cell { column: x / rules.grid.cell_width, row: y / rules.grid.cell_height }
      is_close = (x - at.x).abs() <= rules.margin and (y - at.y).abs() <= rules.margin
      if is_close and is_owned(cell) { return true }
    }
  }

  false
}

// Applies a tick's log to the census before it, which has to give the census after it.
pub fn check_log(simulation: Simulation, take replayed: Census, log: [Entry], after: Census) {
  for entry in log {
    here = Place.on(entry.server)
    match entry.event {
      :gave(cargo, to, reason) => {
        if reason is :strayed {
          for traveler in cargo.travelers {
            at = after.characters[traveler.name].at
            expect not is_near(simulation, at, cell => replayed.cells[cell] == here)
          }
        }

        replayed.move(cargo, here, :between(entry.server, to))
      }
      :took(cargo, from) => replayed.move(cargo, :between(from, entry.server), here)
      :took_over(cargo, from) => expect replayed.seize(entry.server, from) == cargo
      :picked_up(name, item) => {
        expect replayed.places[name] == here
        edit character = replayed.characters[name]
        expect replayed.cells[simulation.world.rules.grid.cell_of(character.at)] == here
        character.inventory.push(item)
      }
      else => {}
    }
  }

  expect replayed.cells == after.cells and replayed.items == after.items
  for name, character in after.characters {
    expect replayed.places[name] == after.places[name]
    expect replayed.characters[name].inventory == character.inventory
  }
}

// The log has a step if and only if the map had a border there, whatever any server believed.
pub fn check_border_steps(simulation: Simulation, before: Census, log: [Entry], after: Census) {
  var owners = Map.of_pairs(before.cells.map((cell, place) => (cell, owner_at(place))))
  for entry in log {
    :took(cargo, _) = entry.event else continue
    for cell in cargo.cells { owners[cell] = entry.server }
  }

  grid = simulation.world.rules.grid
  for server in simulation.world.servers() {
    entries = log.filter(entry => entry.server == server)
    for entry in entries {
      :took_over(cargo, _) = entry.event else continue
      for cell in cargo.cells { owners[cell] = server }
    }

    crossers = before.players(server, log).filter_map((name, character) => {
      onto = after.characters[name].at
      is_border = owners[grid.cell_of(character.at)] != owners[grid.cell_of(onto)]
      if is_border { "{name} steps over a border to {onto}" } else { none }
    })

    expect lines(entries).filter(line => line.contains(" steps over "))
      == crossers.map(text => "{simulation.now} {server}  {text}")

    for entry in entries {
      :gave(cargo, _, _) = entry.event else continue
      for cell in cargo.cells { owners[cell] = none }
    }
  }
}

fn owner_at(place: Place) -> ServerId? {
  if place is :on(id) { id } else { none }
}
