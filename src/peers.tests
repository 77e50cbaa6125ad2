const corner = Cell { column: 0, row: 0 }

fn news_at(tick: Int, cells: [Cell]) -> News {
  var territory = Territory.new()
  for cell in cells { territory.put(cell, ()) }
  News { tick, cells: territory, watched: Frozen.of(Set()) }
}

test "news that was overtaken is ignored" {
  var peers = Peers.new()
  peers.hear('B', news_at(5, []), 6)
  peers.hear('B', news_at(3, [corner]), 7)
  expect peers.owner_of(corner) is none
}

test "the later of two claims to a cell is believed" {
  var peers = Peers.new()
  tick = each(3, 7)
  peers.hear('B', news_at(5, [corner]), 8)
  peers.hear('C', news_at(tick, [corner]), 8)
  expect peers.owner_of(corner) == if tick > 5 { 'C' } else { 'B' }
}

test "a peer is forgotten after five silent ticks" {
  var peers = Peers.new()
  peers.hear('B', news_at(1, [corner]), 2)
  peers.forget_silent(7)
  expect peers.owner_of(corner) == 'B'
  peers.forget_silent(8)
  expect peers.owner_of(corner) is none
}
