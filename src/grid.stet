// The map's geometry. Characters stand on tiles, and servers own cells, which are blocks of tiles.
import ./shared_map { Bucketed }

// Any number that a world file or an option gives.
pub type Count = Int where 0 <= it <= 1_000_000_000
pub type Positive = Int where 1 <= it <= 1_000_000_000

pub data Tile { x: Count, y: Count }
pub data Cell { column: Int, row: Int }

pub Tile is Shown {
  fn text(self) -> Text { "{@x},{@y}" }
}

pub Cell is Shown {
  fn text(self) -> Text { "cell {@column},{@row}" }
}

// A server looks up the cells around a character, so a block of them shares a bucket.
pub Cell is Bucketed {
  fn bucket(self) -> u16 { u16.wrap(@column >> 3) +% 251 *% u16.wrap(@row >> 3) }
}

// The number of steps between two tiles, where a step may be diagonal.
pub fn Tile.distance(self, other: Tile) -> Int { max((@x - other.x).abs(), (@y - other.y).abs()) }

// Walks diagonally until it's level with the goal, and then straight.
pub fn Tile.step_toward(self, goal: Tile) -> Tile {
  claim result.distance(goal) == max(@distance(goal) - 1, 0)
  claim result.distance(self) <= 1

  Tile { x: @x + (goal.x - @x).sign(), y: @y + (goal.y - @y).sign() }
}

// The four cells that share an edge with this one, whether or not they're on the map.
pub fn Cell.neighbors(self) -> [Cell; 4] {
  [
    Cell { column: @column - 1, row: @row },
    Cell { column: @column + 1, row: @row },
    Cell { column: @column, row: @row - 1 },
    Cell { column: @column, row: @row + 1 },
  ]
}

// All sizes are in tiles. Cells on the right and bottom edges may be cut short by the map.
pub data Grid { width: Positive, height: Positive, cell_width: Positive, cell_height: Positive }

pub fn Grid.has(self, tile: Tile) -> Bool { tile.x < @width and tile.y < @height }
pub fn Grid.columns(self) -> Int { @width.ceil_div(@cell_width) }
pub fn Grid.rows(self) -> Int { @height.ceil_div(@cell_height) }

pub fn Grid.cell_of(self, tile: Tile) -> Cell {
  Cell { column: tile.x / @cell_width, row: tile.y / @cell_height }
}

// Returns the tiles of the map that are within `radius` steps of this one.
pub fn Grid.tiles_near(self, tile: Tile, radius: Count) -> List<Tile> {
  var tiles = List<Tile>()
  for y in max(tile.y - radius, 0)..min(tile.y + radius + 1, @height) {
    for x in max(tile.x - radius, 0)..min(tile.x + radius + 1, @width) { tiles.push(Tile { x, y }) }
  }

  tiles
}

// Whether the tile is in the cell, or in a band around it that's `radius` tiles wide.
pub spec fn Grid.is_near(self, cell: Cell, tile: Tile, radius: Int) -> Bool {
  cell.column * @cell_width - radius <= tile.x < (cell.column + 1) * @cell_width + radius
    and cell.row * @cell_height - radius <= tile.y < (cell.row + 1) * @cell_height + radius
}

// Returns the cells that have a tile within `radius` steps of this one.
pub fn Grid.cells_near(self, tile: Tile, radius: Size) -> List<Cell> {
  claim every other: Tile {
    if @has(other) and tile.distance(other) <= radius { result.has(@cell_of(other)) }
  }

  claim every cell in result { @is_near(cell, tile, radius) }
  claim if @has(tile) {
    every cell in result { @has_tile_near(cell, tile, radius) }
  }

  left = max(tile.x - radius, 0) / @cell_width
  right = min(tile.x + radius, @width - 1) / @cell_width
  top = max(tile.y - radius, 0) / @cell_height
  bottom = min(tile.y + radius, @height - 1) / @cell_height

  var cells = List<Cell>()
  for row in top..bottom + 1 {
    invariant every cell: Cell {
      if top <= cell.row < row and left <= cell.column <= right { cells.has(cell) }
    }

    invariant every cell in cells { top <= cell.row <= bottom and left <= cell.column <= right }

    for column in left..right + 1 { cells.push(Cell { column, row }) }
  }

  prove if @has(tile) {
    every cell in cells { @has_tile_near(cell, tile, radius) }
  } by {
    prove every cell in cells { @has_tile_near(cell, tile, radius) } by {
      closest_tile_is_near(self, cell, tile, radius)
    }
  }

  cells
}

pub spec fn Grid.has_tile_near(self, cell: Cell, tile: Tile, radius: Int) -> Bool {
  any other: Tile {
    @has(other) and @cell_of(other) == cell and tile.distance(other) <= radius
  }
}

proof fn closest_tile_is_near(grid: Grid, cell: Cell, tile: Tile, radius: Size) {
  require grid.has(tile), grid.is_near(cell, tile, radius)
  require 0 <= cell.column * grid.cell_width < grid.width,
    0 <= cell.row * grid.cell_height < grid.height
  claim grid.has_tile_near(cell, tile, radius)

  (left, top) = (cell.column * grid.cell_width, cell.row * grid.cell_height)
  closest = Tile {
    x: min(max(tile.x, left), left + grid.cell_width - 1),
    y: min(max(tile.y, top), top + grid.cell_height - 1),
  }

  prove grid.has(closest) and grid.cell_of(closest) == cell and tile.distance(closest) <= radius
}
