// A set of items that's cheap to put in every packet.
import ./grid { Cell, Tile }
import ./ground { Ground }
import ./shared_map { SharedMap }
import ./world { Item, Pile }

// For each name and tile, it keeps just the earliest tick from which such an item lies there.
pub type ItemSet { ticks: SharedMap<Pile, Int> }

pub fn ItemSet.new() -> ItemSet { ItemSet { ticks: SharedMap.new() } }

// Whether an item of this name lies on this tile by this tick.
pub fn ItemSet.shows(self, name: Str, at: Tile, tick: Int) -> Bool {
  @ticks.get(Pile { name, at }) is some(from) and from <= tick
}

// Whether it has this item, or one of its name and tile that appears sooner.
pub spec fn ItemSet.has(self, item: Item) -> Bool { @shows(item.name, item.at, item.from) }

pub fn ItemSet.add(edit self, item: Item) {
  claim every other: Item {
    @has(other) == (item.is_found(other.name, other.at, other.from) or (old self).has(other))
  }

  pile = item.pile()
  @ticks.put(pile, min(item.from, @ticks.get(pile) else item.from))
}

pub fn ItemSet.add_all(edit self, cells: Map<Cell, Ground>) {
  claim every item: Item {
    if (old self).has(item) { @has(item) }
  }

  claim every _, ground in cells {
    every item: Item {
      if ground.has(item) { @has(item) }
    }
  }

  for _, ground in cells {
    for item in ground.items() { @add(item) }
  }
}

// Removes all of this name on this tile, whatever their ticks.
pub fn ItemSet.remove(edit self, name: Str, at: Tile) {
  claim every other: Item {
    @has(other) == ((other.name != name or other.at != at) and (old self).has(other))
  }

  @ticks.remove(Pile { name, at })
}
