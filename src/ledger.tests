import ./character { Character }
import ./grid { Cell, Tile }
import ./ground { Ground }
import ./items { Item }

const corner = Cell { column: 0, row: 0 }

fn ann() -> Character {
  Character { at: Tile { x: 1, y: 1 }, health: 5, inventory: ["coin", "coin", "key"] }
}

fn with_ann() -> Ledger {
  var ground = Ground.new()
  ground.add(Item { name: "gem", at: ann().at })
  Ledger.new(Holdings.new(Map.of_pairs([("ann", ann())]), Map.of_pairs([(corner, ground)])))
}

fn empty() -> Ledger { Ledger.new(Holdings.new(Map(), Map())) }
fn just_ann() -> Selection { Selection { names: Set.of(["ann"]) } }

test "the sender lets go before the receiver takes over" {
  var a = with_ann(), b = empty()
  _ = a.send('B', just_ann(), 1)
  expect a.holdings.characters.is_empty() and a.holdings.cells.has(corner)

  expect b.receive('A', a.link('B'))
  expect b.holdings.characters["ann"] == ann() and b.holdings.cells.is_empty()
}

test "a parcel is kept until its own receipt comes" {
  var a = with_ann(), b = empty()
  _ = a.send('B', just_ann(), 1)
  _ = b.receive('A', a.link('B'))
  first_receipt = b.link('A')
  expect not a.can_send('B') and a.can_send('C')

  _ = a.receive('B', first_receipt)
  _ = a.send('B', Selection { cells: Set.of([corner]) }, 2)
  _ = a.receive('B', first_receipt)
  expect not a.can_send('B')

  expect b.receive('A', a.link('B'))
  was = with_ann().holdings
  expect b.holdings.characters == was.characters and b.holdings.debts == was.debts
  expect b.holdings.cells.keys() == [corner]
  expect b.holdings.cells[corner].items() == was.cells[corner].items()
}

test "a late copy of a parcel doesn't bring back a character who has moved on" {
  var a = with_ann(), b = empty()
  _ = a.send('B', just_ann(), 1)
  offer = a.link('B')
  expect b.receive('A', offer)

  _ = b.send('C', just_ann(), 2)
  expect not b.receive('A', offer)
  expect b.holdings.characters.is_empty()
}
