test "removing an item leaves the others in its bucket, and any earlier copy of the set" {
  herb = Item { name: "herb", at: Tile { x: 0, y: 0 } }
  others = [Item { ..herb, name: "gem" }, Item { ..herb, at: Tile { x: 1, y: 0 } }]
  expect others[1].pile().bucket() == herb.pile().bucket()
  var ground = Ground.new(), items = ItemSet.new()
  for item in [herb, others[0], others[1]] { ground.add(item) }
  items.add_all(Map.of_pairs([(Cell { column: 0, row: 0 }, ground)]))

  sent = copy items
  items.remove(herb.name, herb.at)
  expect sent.shows(herb.name, herb.at, 0) and not items.shows(herb.name, herb.at, 0)
  expect others.all(other => items.shows(other.name, other.at, 0))
}

test "a name shows on a tile from the earliest of its items' ticks" {
  at = Tile { x: 0, y: 0 }
  var items = ItemSet.new()
  for from in each([4, 9], [9, 4]) { items.add(Item { name: "herb", at, from }) }
  expect not items.shows("herb", at, 3) and items.shows("herb", at, 4)
}
