// A server's cells and their piles, in the form that its news takes. Every packet shares a copy, so
// the catalog is changed along with the holdings, and never made afresh for a packet.
import ./grid { Cell, Grid }
import ./holdings { Holdings }
import ./items { Item, Pile }
import ./peers { Territory }
import ./pile_ticks { PileTicks }

pub type Catalog { pub readonly cells: Territory, pub readonly piles: PileTicks }

// Whether it has just these cells, and all the items in them.
pub spec fn Catalog.describes(self, holdings: Holdings, grid: Grid) -> Bool {
  @covers_items(holdings, grid)
    and every cell: Cell { @cells.has(cell) == holdings.cells.has(cell) }
}

// That it shows no other items is only tested.
pub spec fn Catalog.covers_items(self, holdings: Holdings, grid: Grid) -> Bool {
  every item: Item {
    if holdings.has_untaken(item, grid) { @piles.covers(item) }
  }
}

pub fn Catalog.of(holdings: Holdings) -> Catalog {
  claim every grid: Grid { result.describes(holdings, grid) }

  var catalog = Catalog { cells: Territory.new(), piles: PileTicks.new() }
  catalog.add(holdings)
  catalog
}

// Adds the cells that have come, with their piles.
pub fn Catalog.add(edit self, gained: Holdings) {
  claim every cell: Cell {
    @cells.has(cell) == (gained.cells.has(cell) or (old @cells).has(cell))
  }

  claim every item: Item, grid: Grid {
    if gained.has_untaken(item, grid) or (old @piles).covers(item) { @piles.covers(item) }
  }

  for cell, _ in gained.cells { @cells.put(cell, ()) }
  @piles.add_all(gained.cells)
}

// Removes the cells that have left in these parcels, with their piles. `kept` is what has stayed.
pub fn Catalog.remove(edit self, parcels: [Frozen<Holdings>], kept: Holdings, grid: Grid) {
  proved require @covers_items(kept, grid)
  claim @covers_items(kept, grid)
  claim every cell: Cell {
    @cells.has(cell)
      == ((old @cells).has(cell) and every parcel in parcels { not parcel.cells.has(cell) })
  }

  for parcel in parcels {
    for cell, ground in parcel.cells {
      @cells.remove(cell)
      @refresh(ground.items().map(item => item.pile()), kept, grid)
    }
  }
}

// Shows each of these piles from the tick of its next item, or not at all if it has none here.
pub fn Catalog.refresh(edit self, piles: [Pile], holdings: Holdings, grid: Grid) {
  proved require @covers_items(holdings, grid)
  claim @covers_items(holdings, grid) and identical(@cells, old @cells)

  for pile in piles {
    @piles.remove(pile)
    if holdings.next_item(pile, grid) is some(next) { @piles.add(next) }
  }
}
