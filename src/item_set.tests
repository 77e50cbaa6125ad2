import ./grid { Tile }

test "removing an item leaves the others in its bucket, and any earlier copy of the set" {
  herb = Item { name: "herb", at: Tile { x: 0, y: 0 } }
  others = [Item { ..herb, name: "gem" }, Item { ..herb, at: Tile { x: bucket_count, y: 0 } }]
  var items = ItemSet.new()
  items.add_all(Map.of_pairs([(Cell { column: 0, row: 0 }, [herb, others[0], others[1]])]))

  sent = copy items
  items.remove(herb)
  expect sent.has(herb) and not items.has(herb)
  expect others.all(other => items.has(other))
}
