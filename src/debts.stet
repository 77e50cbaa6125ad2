// The cells that were taken over from a server's disk, and have yet to get back to it. A debt goes
// wherever its cell goes.
import ./grid { Cell }
import ./world { ServerId }

// `taken_at` is the tick in which the cell was last taken over, from any server.
pub data Debt { to: ServerId, taken_at: Int }

pub type Debts {
  pub readonly by_cell: Map<Cell, Debt> = Map(),
  pub readonly creditors: Set<ServerId> = Set(),  // With these, a turn needn't look at every cell.
}
  claim every _, debt in @by_cell { @creditors.has(debt.to) }

pub fn Debts.new() -> Debts { Debts {} }

fn Debts.put(edit self, cell: Cell, debt: Debt) {
  @creditors.add(debt.to)
  @by_cell[cell] = debt
}

// A cell that's already owed stays owed to the same server.
pub fn Debts.incur(edit self, cells: [Cell], debt: Debt) {
  for cell in cells {
    if not @by_cell.has(cell) { @put(cell, debt) }
  }
}

pub fn Debts.mark_taken(edit self, now: Int) {
  for _, edit debt in @by_cell { debt.taken_at = now }
}

// Ends the debts to the server that now has these cells.
pub fn Debts.settle(edit self, owner: ServerId) {
  if @creditors.swap_remove(owner) { @by_cell.retain((_, debt) => debt.to != owner) }
}

pub fn Debts.absorb(edit self, other: Debts) {
  for cell, debt in other.by_cell { @put(cell, debt) }
}

// Moves the debts of these cells into a new set.
pub fn Debts.split_off(edit self, cells: Set<Cell>) -> Debts {
  var part = Debts {}
  for cell in cells {
    if @by_cell.swap_remove(cell) is some(debt) { part.put(cell, debt) }
  }

  for id in part.creditors {
    if @by_cell.all((_, debt) => debt.to != id) { @creditors.swap_remove(id) }
  }

  part
}
