import ./items { Item, Pile }

// The items of one cell, including those that are still to appear. A take only looks at its own
// pile, so it doesn't matter how many others there are.

// Each pile has the ticks from which its items lie there.
pub type Ground { piles: Map<Pile, Heap<Int>> = Map() }
  claim every _, ticks in @piles { is_heap(ticks.items(), is_sooner) }

fn is_sooner(one: Int, other: Int) -> Bool { one < other }

pub fn Ground.new() -> Ground { Ground {} }

pub spec fn Ground.count_of(self, item: Item) -> Int {
  if @piles.get(item.pile()) is some(ticks) { ticks.items().count_of(item.from) } else { 0 }
}

pub spec fn Ground.has(self, item: Item) -> Bool { @count_of(item) > 0 }

// How many items have this name.
pub spec fn Ground.stock(self, name: Text) -> Int {
  @piles.entry_list()
    .sum(entry => if entry.key.name == name { entry.value.items().size } else { 0 })
}

pub fn Ground.add(edit self, item: Item) {
  claim every other: Item {
    @count_of(other) == (old self).count_of(other) + Int(other == item)
  }

  @piles.get_or_insert(item.pile(), Heap()).push(item.from, is_sooner)
}

// Returns the pile's item whose tick is the earliest.
pub fn Ground.first(self, pile: Pile) -> Item? {
  claim if result is some(first) { first.pile() == pile and @has(first) }
  claim every item: Item {
    if item.pile() == pile and @has(item) { result is some(first) and first.from <= item.from }
  }

  ticks = try @piles.get(pile)
  Item { name: pile.name, at: pile.at, from: try ticks.peek() }
}

// Removes and returns an item of this pile, if one lies there by now.
pub fn Ground.pick_up(edit self, pile: Pile, now: Int) -> Item? {
  claim if result is some(item) { item.lies_in(pile, now) and (old self).has(item) }
  claim every item: Item {
    if item.lies_in(pile, now) and (old self).has(item) { result is not none }
  }

  claim every item: Item {
    @count_of(item) == (old self).count_of(item) - Int(result == item)
  }

  claim every each: Text {
    @stock(each) == (old self).stock(each) - Int(result is not none and each == pile.name)
  }

  item = try @first(pile)
  if not item.lies_in(pile, now) { return none }
  @piles[pile].pop(is_sooner)
  item
}

pub fn Ground.items(self) -> List<Item> {
  claim every item: Item {
    if @has(item) { result.has(item) }
  }

  var items = List<Item>()
  for Pile { name, at }, ticks in @piles {
    invariant every item: Item {
      if @has(item) and not _rest.has(item.pile()) { items.has(item) }
    }

    items.append(ticks.unordered().map(from => Item { name, at, from }))
  }

  items
}
