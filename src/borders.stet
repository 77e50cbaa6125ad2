// Follows the borders as they're redrawn, to tell which steps belong in the log. A server can't
// tell that itself, since it only knows of other servers' cells from their news.
import ./events { Entry }
import ./grid { Cell, Grid, Tile }
import ./world { ServerId, World }

// A cell that's in transit has no owner.
pub type Borders { grid: Grid, owners: Map<Cell, ServerId> }

pub fn Borders.new(world: World) -> Borders {
  Borders { grid: world.rules.grid, owners: world.owners }
}

fn Borders.owner_of(self, tile: Tile) -> ServerId? { @owners.get(@grid.cell_of(tile)) }

// Adds an entry to the log, unless it's a step between two cells of one owner.
pub fn Borders.record(edit self, take entry: Entry, edit log: List<Entry>) {
  match entry.event {
    :gave(cargo, _, _) => for cell in cargo.cells { @owners.swap_remove(cell) }
    :took(cargo, _) | :took_over(cargo, _) => for cell in cargo.cells {
      @owners[cell] = entry.server
    }
    :changed_cell(_, from, onto) if @owner_of(from) == @owner_of(onto) => return
    else => {}
  }

  log.push(entry)
}
