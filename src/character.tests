// Returns the character's column after each tick.
fn columns_visited(route: Route, ticks: Int) -> List<Int> {
  var walker = Character { at: Tile { x: 0, y: 0 }, health: 1, route }, columns = List<Int>()
  for now in 1..=ticks {
    walker.advance(now)
    columns.push(walker.at.x)
  }

  columns
}

const there_and_back: List<Step> = [
  :walk(Tile { x: 2, y: 0 }),
  :wait(2),
  :walk(Tile { x: 0, y: 0 }),
]

test "a character walks a tile each tick, waits, and stays where its route ends" {
  expect columns_visited(Route { steps: Frozen.of(there_and_back) }, 8) == [1, 2, 2, 2, 1, 0, 0, 0]
}

test "a route that repeats starts again" {
  expect columns_visited(Route { steps: Frozen.of(there_and_back), repeats: true }, 11)
    == [1, 2, 2, 2, 1, 0, 1, 2, 2, 2, 1]
}

test "a character without a route stands still" {
  expect columns_visited(Route { repeats: each(false, true) }, 2) == [0, 0]
}
