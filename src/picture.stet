// Draws the map as text, and lists who is where.
import ./cluster { Place }
import ./events { inventory_text }
import ./grid { Cell, Tile }
import ./holdings { Holdings }
import ./peers { Sighting }
import ./simulation { Simulation }
import ./world { World }

pub fn draw(simulation: Simulation) -> Text {
  places = simulation.cluster.places()
  map = Canvas.of(simulation.world, places, simulation.now).lines()
  roster = places.flat_map(((place, holdings)) => describe(simulation, place, holdings))
  "Tick {simulation.now}\n{(map + roster).join("\n")}\n"
}

type Canvas {
  world: read World,
  owners: Map<Cell, Char> = Map(),
  item_tiles: Set<Tile> = Set(),
  initials: Map<Tile, List<Char>> = Map(),
}

fn Canvas.of(world: World, places: [(Place, read Holdings)], now: Int) -> Canvas {
  var canvas = Canvas { world }
  for (place, holdings) in places {
    for cell, ground in holdings.cells {
      canvas.owners[cell] = if place is :on(id) { id } else { '?' }
      for item in ground.items() {
        if item.from <= now { canvas.item_tiles.add(item.at) }
      }
    }

    for name, character in holdings.characters {
      canvas.initials.get_or_insert(character.at, []).push(Char(name[0]).lower_ascii())
    }
  }

  canvas
}

fn Canvas.lines(self) -> List<Text> {
  grid = @world.rules.grid
  var lines = List<Text>()
  for row in 0..grid.rows() {
    lines.push(@edge_above(row))
    top = row * grid.cell_height
    for y in top..min(top + grid.cell_height, grid.height) { lines.push(@tile_row(row, y)) }
  }

  lines.push(@edge_above(grid.rows()))
  lines
}

// Beyond the map there's no owner, so its outline is drawn as a border too.
fn Canvas.is_border(self, cell: Cell, neighbor: Cell) -> Bool {
  @owners.get(cell) != @owners.get(neighbor)
}

// Each cell's owner is written above its first tile.
fn Canvas.edge_above(self, row: Int) -> Text {
  grid = @world.rules.grid
  var line = ""
  for column in 0..grid.columns() {
    cell = Cell { column, row }
    fill = if @is_border(cell, Cell { column, row: row - 1 }) { "-" } else { " " }
    label = if @owners.get(cell) is some(owner) { "{owner}" } else { copy fill }
    width = min(grid.cell_width, grid.width - column * grid.cell_width)
    line.add("+{label}{fill.repeat(width - 1)}")
  }

  line + "+"
}

fn Canvas.tile_row(self, row: Int, y: Int) -> Text {
  grid = @world.rules.grid
  var line = ""
  for x in 0..grid.width {
    if x % grid.cell_width == 0 {
      column = x / grid.cell_width
      is_border = @is_border(Cell { column, row }, Cell { column: column - 1, row })
      line.add(if is_border { "|" } else { " " })
    }

    line.push_char(@symbol(Tile { x, y }))
  }

  line + "|"
}

fn Canvas.symbol(self, tile: Tile) -> Char {
  initials = @initials.get(tile) else {
    return if @item_tiles.has(tile) { '*' } else { @world.terrain_at(tile).symbol }
  }

  match initials.size {
    1 => initials[0]
    2..=9 => Char(u8('0') + u8(initials.size))
    else => '@'
  }
}

fn describe(simulation: Simulation, place: Place, holdings: Holdings) -> List<Text> {
  heading = match place {
    :on(id) if simulation.is_down(id) => "Server {id} (down)"
    :on(id) => "Server {id}"
    :between(from, to) => "In transit from {from} to {to}"
  }

  var lines: List<Text> = ["{heading}: {holdings.cells.size.with_noun("cell", "cells")}"]
  for name in holdings.names() {
    character = holdings.characters[name]
    inventory = inventory_text(character.inventory)
    attack = character.attack.map(attack => ", attacking {attack.foe}") else ""
    lines.push("  {name} {inventory} at {character.at}, health {character.health}{attack}")
  }

  if place is :on(id) and not simulation.is_down(id) {
    for Sighting { shadow, server, .. } in simulation.cluster.servers[id].shadows() {
      lines.push("  shadow of {shadow.name} from {server} at {shadow.at}, health {shadow.health}")
    }
  }

  lines
}
