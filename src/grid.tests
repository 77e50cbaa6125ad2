// The last column and row of cells are cut short.
const uneven = Grid { width: 10, height: 7, cell_width: 4, cell_height: 3 }

expect uneven.columns() == 3 and uneven.rows() == 3
expect uneven.cell_of(Tile { x: 4, y: 2 }) == Cell { column: 1, row: 0 }
expect Tile { x: 5, y: 5 }.step_toward(Tile { x: 0, y: 6 }) == Tile { x: 4, y: 6 }

test "the cells near a tile are those of the tiles near it" {
  tile = Tile { x: each(0..10), y: each(0..7) }
  radius = each(0, 1, 2, 20)

  var expected = Set<Cell>()
  for x in 0..10 {
    for y in 0..7 {
      if (x - tile.x).abs() <= radius and (y - tile.y).abs() <= radius {
        expected.add(Cell { column: x / 4, row: y / 3 })
      }
    }
  }

  cells = uneven.cells_near(tile, radius)
  expect Set.of(cells) == expected and cells.size == expected.size
}
