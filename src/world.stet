// What a world builder supplies: the map, and how things stand before the first tick.
import ./character { Character }
import ./grid { Cell, Count, Grid, Tile }

// A server is named by a capital letter.
pub type ServerId = Char

pub table Terrain | symbol: Char | is_walkable: Bool {
  ground          | '.'          | true
  road            | '='          | true
  wall            | '#'          | false
  water           | '~'          | false
}

// The settings that every server shares. None of them changes during a run.
pub data Rules {
  grid: Grid,
  margin: Count,  // How many tiles a character may stray from its server's cells.
}

pub data World {
  rules: Rules,
  terrain: List<List<Terrain>>,  // Row by row.
  owners: Map<Cell, ServerId>,
  characters: Map<Text, Character> = Map(),
}

pub fn World.terrain_at(self, tile: Tile) -> Terrain { @terrain[tile.y][tile.x] }

// Returns the servers in alphabetical order.
pub fn World.servers(self) -> List<ServerId> { Set.of(@owners.values()).keys().sorted() }
