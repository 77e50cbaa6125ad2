// What a world builder supplies: the map, and how things stand before the first tick.
import ./character { Character }
import ./grid { Cell, Count, Grid, Positive, Tile }
import ./items { Item }

// A server is named by a capital letter.
pub type ServerId = Char

pub table Terrain | symbol: Char | is_walkable: Bool {
  ground          | '.'          | true
  road            | '='          | true
  wall            | '#'          | false
  water           | '~'          | false
}

// The settings that every server shares. None of them changes during a run.
pub data Rules {
  grid: Grid,
  margin: Count,  // How many tiles a character may stray from its server's cells.
  crowd: Count,  // A server that controls more characters than this is crowded.
  takeover_after: Positive? = none,  // The ticks of silence after which a peer's disk is tried.
}

// How far a character can strike, in tiles.
pub const reach = 2

// How far from its cells a server sees shadows. This covers all that its characters can reach from
// within the margin.
pub fn Rules.sight(self) -> Size { @margin + reach }

// How far it sees around a character who is past the margin, as part of a fight may be. This
// allows for a step while its peers learn where that character is.
pub const lookout = reach + 1

pub data Period { start: Positive, ticks: Positive }

pub fn Period.has(self, tick: Int) -> Bool { @start <= tick < @start + @ticks }

pub data Crash { server: ServerId, period: Period }

// A broken link, which loses all that either server sends to the other.
pub data Cut { ends: (ServerId, ServerId), period: Period }

pub data World {
  rules: Rules,
  terrain: List<List<Terrain>>,  // Row by row.
  owners: Map<Cell, ServerId>,
  characters: Map<Text, Character> = Map(),
  items: List<Item> = [],
  crashes: List<Crash> = [],
  cuts: List<Cut> = [],
}

pub fn World.terrain_at(self, tile: Tile) -> Terrain { @terrain[tile.y][tile.x] }

// Returns the servers in alphabetical order.
pub fn World.servers(self) -> List<ServerId> {
  claim every _, owner in @owners { result.has(owner) }

  Set.of(@owners.values()).keys().sorted()
}

pub fn World.is_cut(self, from: ServerId, to: ServerId, tick: Int) -> Bool {
  @cuts.any(cut => cut.period.has(tick) and (cut.ends == (from, to) or cut.ends == (to, from)))
}
