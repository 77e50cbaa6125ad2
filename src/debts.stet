// The cells that were taken over from a server's disk, and have yet to get back to it. A debt goes
// wherever its cell goes.
import ./grid { Cell }
import ./world { ServerId }

// `taken_at` is the tick in which the cell was last taken over, from any server.
pub data Debt { to: ServerId, taken_at: Int }

pub type Debts {
  pub readonly by_cell: Map<Cell, Debt> = Map(),
  // The same cells, by whom they're owed to. So paying one server looks at no other's.
  pub readonly creditors: Map<ServerId, Set<Cell>> = Map(),
}
  claim every cell, debt in @by_cell { @creditors.get(debt.to) is some(cells) and cells.has(cell) }
  claim every to, cells in @creditors {
    every cell in cells { @by_cell.get(cell) is some(debt) and debt.to == to }
  }

pub fn Debts.new() -> Debts { Debts {} }

fn Debts.put(edit self, cell: Cell, debt: Debt) {
  _ = @remove(cell)
  @creditors.get_or_insert(debt.to, Set()).add(cell)
  @by_cell[cell] = debt
}

fn Debts.remove(edit self, cell: Cell) -> Debt? {
  debt = try @by_cell.swap_remove(cell)
  edit cells = @creditors[debt.to]
  cells.swap_remove(cell)
  if cells.is_empty() { @creditors.swap_remove(debt.to) }
  debt
}

// A cell that's already owed stays owed to the same server.
pub fn Debts.incur(edit self, cells: [Cell], debt: Debt) {
  for cell in cells {
    if not @by_cell.has(cell) { @put(cell, debt) }
  }
}

pub fn Debts.mark_taken(edit self, now: Int) {
  for _, edit debt in @by_cell { debt.taken_at = now }
}

// Ends the debts to the server that now has these cells.
pub fn Debts.settle(edit self, owner: ServerId) {
  cells = @creditors.get(owner) else return
  for cell in cells.keys() { _ = @remove(cell) }
}

pub fn Debts.absorb(edit self, other: Debts) {
  for cell, debt in other.by_cell { @put(cell, debt) }
}

// Moves the debts of these cells into a new set.
pub fn Debts.split_off(edit self, cells: Set<Cell>) -> Debts {
  var part = Debts {}
  for cell in cells {
    if @remove(cell) is some(debt) { part.put(cell, debt) }
  }

  part
}
