// What a server knows as it makes a choice, apart from its own holdings.
import ./grid { Cell, Tile }
import ./holdings { Holdings }
import ./peers { Peers }
import ./world { Rules, ServerId }

pub data View {
  me: ServerId,
  now: Int,
  rules: Rules,
  peers: read Peers,
  redrawn_at: Int?,  // When it last gave or got a cell.
}

// Returns none if the tile's cell is in transit, or its owner hasn't been heard from lately.
pub fn View.owner_of(self, holdings: Holdings, tile: Tile) -> ServerId? {
  cell = @rules.grid.cell_of(tile)
  if holdings.cells.has(cell) { @me } else { @peers.owner_of(cell) }
}
