// What each server starts with.
import ./grid { Cell, Grid }
import ./ground { Ground }
import ./holdings { Asset, Holdings }
import ./items { Item }
import ./world { ServerId, World }

pub spec fn first_holder(world: World, asset: Asset) -> ServerId? {
  match asset {
    :character(name) =>
      world.owners.get(world.rules.grid.cell_of((try world.characters.get(name)).at))
    :cell(cell) => world.owners.get(cell)
  }
}

// Whether a character is here just as the world describes it, or a cell with just its own items.
pub spec fn is_as_supplied(world: World, holdings: Holdings, asset: Asset) -> Bool {
  match asset {
    :character(name) => holdings.characters.get(name) == world.characters.get(name)
    :cell(cell) => holdings.cells.get(cell) is some(ground)
      and has_just_its_own(ground, cell, world.items, world.rules.grid)
  }
}

spec fn has_just_its_own(ground: Ground, cell: Cell, items: [Item], grid: Grid) -> Bool {
  every item: Item {
    ground.count_of(item) == if grid.cell_of(item.at) == cell { items.count_of(item) } else { 0 }
  }
}

// Returns the cells that the world gives this server, and the characters who stand in them.
pub fn first_holdings(id: ServerId, world: World) -> Holdings {
  claim every asset: Asset { result.has(asset) == (first_holder(world, asset) == id) }
  claim every asset: Asset {
    if result.has(asset) { is_as_supplied(world, result, asset) }
  }

  grid = world.rules.grid
  characters = world.characters.filter((_, each) => world.owners.get(grid.cell_of(each.at)) == id)
  Holdings.new(characters, first_cells(id, world))
}

fn first_cells(id: ServerId, world: World) -> Map<Cell, Ground> {
  claim every cell: Cell { result.has(cell) == (world.owners.get(cell) == id) }
  claim every cell, ground in result {
    has_just_its_own(ground, cell, world.items, world.rules.grid)
  }

  var cells = Map<Cell, Ground>()
  for cell, owner in world.owners {
    if owner == id { cells[cell] = Ground.new() }
  }

  for index, item in world.items {
    invariant every cell, ground in cells {
      has_just_its_own(ground, cell, world.items[..index], world.rules.grid)
    }

    if edit cells.get(world.rules.grid.cell_of(item.at)) is some(ground) { ground.add(item) }
  }

  cells
}
