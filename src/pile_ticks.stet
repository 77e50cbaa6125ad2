// The tick from which each pile has an item, in a form that's cheap to put in every packet.
import ./grid { Cell }
import ./ground { Ground }
import ./items { Item, Pile }
import ./shared_map { SharedMap }

// It keeps just the earliest tick of each pile, which is enough to tell what a take would find.
pub type PileTicks { ticks: SharedMap<Pile, Int> }

pub fn PileTicks.new() -> PileTicks { PileTicks { ticks: SharedMap.new() } }

// Whether an item lies in this pile by this tick.
pub fn PileTicks.shows(self, pile: Pile, tick: Int) -> Bool {
  @ticks.get(pile) is some(from) and from <= tick
}

// Whether it shows the item's pile by the time that the item is there.
pub spec fn PileTicks.covers(self, item: Item) -> Bool { @shows(item.pile(), item.from) }

pub fn PileTicks.add(edit self, item: Item) {
  claim every other: Pile, tick: Int {
    @shows(other, tick) == (item.lies_in(other, tick) or (old self).shows(other, tick))
  }

  pile = item.pile()
  @ticks.put(pile, min(item.from, @ticks.get(pile) else item.from))
}

pub fn PileTicks.add_all(edit self, cells: Map<Cell, Ground>) {
  claim every item: Item {
    if (old self).covers(item) { @covers(item) }
  }

  claim every _, ground in cells {
    every item: Item {
      if ground.has(item) { @covers(item) }
    }
  }

  for _, ground in cells {
    for item in ground.items() { @add(item) }
  }
}

pub fn PileTicks.remove(edit self, pile: Pile) {
  claim every other: Pile, tick: Int {
    @shows(other, tick) == (other != pile and (old self).shows(other, tick))
  }

  @ticks.remove(pile)
}
