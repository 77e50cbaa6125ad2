import ./grid { Tile }

test "removing a pile leaves the others in its bucket, and any earlier copy of the ticks" {
  herb = Item { name: "herb", at: Tile { x: 0, y: 0 } }
  others = [Item { ..herb, name: "gem" }, Item { ..herb, at: Tile { x: 1, y: 0 } }]
  expect others[1].pile().bucket() == herb.pile().bucket()
  var ground = Ground.new(), piles = PileTicks.new()
  for item in [herb, others[0], others[1]] { ground.add(item) }
  piles.add_all(Map.of_pairs([(Cell { column: 0, row: 0 }, ground)]))

  sent = copy piles
  piles.remove(herb.pile())
  expect sent.shows(herb.pile(), 0) and not piles.shows(herb.pile(), 0)
  expect others.all(other => piles.shows(other.pile(), 0))
}

test "a pile shows from the earliest of its items' ticks" {
  pile = Pile { name: "herb", at: Tile { x: 0, y: 0 } }
  var piles = PileTicks.new()
  for from in each([4, 9], [9, 4]) { piles.add(Item { name: pile.name, at: pile.at, from }) }
  expect not piles.shows(pile, 3) and piles.shows(pile, 4)
}
