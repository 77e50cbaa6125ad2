// Where everything is at the end of a tick, as seen from outside the servers.
import ./character { Character }
import ./cluster { Place }
import ./events { Cargo, Entry, Traveler }
import ./grid { Cell, Grid, Tile }
import ./items { Item, Pile }
import ./simulation { Simulation }
import ./world { ServerId }

pub data Census {
  characters: Map<Text, Character> = Map(),
  places: Map<Text, Place> = Map(),  // Where each of those is.
  cells: Map<Cell, Place> = Map(),
  items: List<Text> = [],    // Carried or not.
  untaken: List<Item> = [],  // On the ground, or still to appear.
}

// Finds everything, and checks that nothing is in two places, and that no fight is split or has
// someone in it who has fallen.
pub fn census(simulation: Simulation) -> Census {
  var found = Census {}
  for (place, holdings) in simulation.cluster.places() {
    for name, character in holdings.characters {
      expect found.places.put(name, place) is none
      found.characters[name] = character
      found.items.extend(character.inventory)
      attack = character.attack else continue
      expect holdings.characters.has(attack.foe)
      expect character.health > 0 and holdings.characters[attack.foe].health > 0
    }

    for cell, ground in holdings.cells {
      items = ground.items()
      expect found.cells.put(cell, place) is none
      found.items.append(items.map(item => item.name))
      found.untaken.extend(items)
    }
  }

  found.items.sort()
  expect found.characters.size == simulation.world.characters.size
  expect found.cells.size == simulation.world.owners.size
  found
}

// Returns the pile of each of these items that's on the ground in this tick.
pub fn lying_in(tick: Int, items: [Item]) -> List<Pile> {
  items.filter(item => tick >= item.from).map(item => Pile { name: item.name, at: item.at })
}

pub fn Census.move(edit self, cargo: Cargo, from: Place, to: Place) {
  for cell in cargo.cells { expect @cells.put(cell, to) == from }
  for traveler in cargo.travelers {
    expect @places.put(traveler.name, to) == from
    expect @characters[traveler.name].inventory == traveler.inventory
  }
}

// Moves all that's on a peer, or between it and this server, to this server.
pub fn Census.seize(edit self, server: ServerId, peer: ServerId) -> Cargo {
  seized: List<Place> = [:on(peer), :between(peer, server), :between(server, peer)]
  var cells = @cells.filter((_, place) => seized.has(place)).keys()
  cells.sort_with((one, other) => {
    one.row < other.row or (one.row == other.row and one.column < other.column)
  })

  names = @places.filter((_, place) => seized.has(place)).keys().sorted()
  for cell in cells { @cells[cell] = :on(server) }
  for name in names { @places[name] = :on(server) }
  travelers = names.map(name => Traveler { name, inventory: @characters[name].inventory })
  Cargo { cells, travelers }
}

// Apart from the code's own, so that a slip in one isn't in both.
pub fn are_within(steps: Int, one: Tile, other: Tile) -> Bool {
  (one.x - other.x).abs() <= steps and (one.y - other.y).abs() <= steps
}

// Returns the characters who were on a server for its turn, as they were before that turn. They
// include those that it took in this tick, and those that it gave away afterward.
pub fn Census.players(self, server: ServerId, log: [Entry]) -> Map<Text, Character> {
  var names = @places.filter((_, place) => place == :on(server)).keys()
  for entry in log {
    (:took(cargo, _) | :took_over(cargo, _)) = entry.event else continue
    taken = cargo.travelers.map(traveler => traveler.name)
    if entry.server == server {
      names.append(taken)
    } else if entry.event is :took_over(_, from) and from == server {
      names.retain(name => not taken.has(name))
    }
  }

  Map.of(names.sorted(), name => (name, @characters[name]))
}

// Returns the cells that have a tile within so many steps.
pub fn cells_within(steps: Int, at: Tile, grid: Grid) -> List<Cell> {
  var columns = List<Int>(), rows = List<Int>()
  for offset in -steps..=steps {
    (x, y) = (at.x + offset, at.y + offset)
    if 0 <= x < grid.width { columns.push_unique(x / grid.cell_width) }
    if 0 <= y < grid.height { rows.push_unique(y / grid.cell_height) }
  }

  rows.flat_map(row => columns.map(column => Cell { column, row }))
}
