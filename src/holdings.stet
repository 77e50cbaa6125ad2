// Characters and cells that are in one place: on a server, or in a parcel between two servers.
import ./character { Character }
import ./debts { Debts }
import ./grid { Cell, Count, Grid }
import ./ground { Ground }
import ./items { Item, Pile }

pub type Holdings {
  pub readonly characters: Map<Text, Character> = Map(),
  pub readonly cells: Map<Cell, Ground> = Map(),
  pub debts: Debts = Debts.new(),
}
  // **Fights stay together.** Whoever is being attacked is in the same place as the attacker.
  claim every _, character in @characters {
    if character.attack is some(attack) { @characters.has(attack.foe) }
  }

// Anything that can be handed over.
pub type Asset = character(Text) | cell(Cell)

pub spec fn Holdings.has(self, asset: Asset) -> Bool {
  match asset {
    :character(name) => @characters.has(name)
    :cell(cell) => @cells.has(cell)
  }
}

// Either both lack the asset, or it's exactly alike in both, down to its inventory or its items.
pub spec fn Holdings.agrees(self, other: Holdings, asset: Asset) -> Bool {
  match asset {
    :character(name) => @characters.get(name) == other.characters.get(name)
    :cell(cell) => identical(@cells.get(cell), other.cells.get(cell))
  }
}

pub spec fn Holdings.has_same_assets(self, other: Holdings) -> Bool {
  @characters.size == other.characters.size
    and every name: Text { @characters.has(name) == other.characters.has(name) }
    and every cell: Cell { @cells.has(cell) == other.cells.has(cell) }
}

// How many items of this name are here, whether they're carried, on the ground or still to appear.
pub spec fn Holdings.stock(self, item: Text) -> Int {
  count_carried(@characters, item) + count_untaken(@cells, item)
}

spec fn count_carried(characters: Map<Text, Character>, item: Text) -> Int {
  characters.entry_list().sum(entry => entry.value.inventory.count_of(item))
}

spec fn count_untaken(cells: Map<Cell, Ground>, item: Text) -> Int {
  cells.entry_list().sum(entry => entry.value.stock(item))
}

pub spec fn Holdings.has_same_stock(self, other: Holdings) -> Bool {
  every item: Text { @stock(item) == other.stock(item) }
}

// Whether the asset is here, with no item that it didn't have before, unless it picked that up.
pub spec fn Holdings.keeps_items(
  self,
  before: Holdings,
  asset: Asset,
  grid: Grid,
  now: Int,
) -> Bool {
  match asset {
    // A character has exactly the inventory that it had. Or it has added one item: the one that its
    // route told it to take, which lay on its own tile by now, and on its own server's
    // ground.
    :character(name) => before.characters.get(name) is some(was)
      and @characters.get(name) is some(character)
      and (character.inventory == was.inventory
        or (was.route.step() is some(:pick_up(item))
          and before.cells.get(grid.cell_of(was.at)) is some(ground)
          and (any each: Item {
            ground.has(each) and each.name == item and each.at == was.at and each.from <= now
          })
          and character.inventory == was.inventory + [item]))

    // A cell has gained no item, and has lost none that's still to appear.
    :cell(cell) => before.cells.get(cell) is some(was)
      and @cells.get(cell) is some(ground)
      and every item: Item { not ground.has(item) or was.has(item) }
      and every item: Item {
        ground.count_of(item) <= was.count_of(item)
          and (item.from <= now or ground.count_of(item) == was.count_of(item))
      }
  }
}

// Fighting moves nobody and no item.
pub spec fn Holdings.has_only_fought(self, before: Holdings) -> Bool {
  @has_same_assets(before)
    and @has_same_stock(before)
    and identical(@cells, before.cells)
    and every name: Text {
      if @characters.get(name) is some(character) {
        before.characters.get(name) is some(was)
          and character.at == was.at
          and character.route == was.route
          and character.inventory == was.inventory
      }
    }
}

// A step of one character's route changes no other and no fight, and puts nothing on the ground.
pub spec fn Holdings.has_only_stepped(
  self,
  before: Holdings,
  name: Text,
  grid: Grid,
  now: Int,
) -> Bool {
  @has_same_assets(before)
    and @has_same_stock(before)
    and @keeps_items(before, :character(name), grid, now)
    and @characters.get(name)?.attack == before.characters.get(name)?.attack
    and @is_alive(name) == before.is_alive(name)
    and every other: Text {
      other == name or @characters.get(other) == before.characters.get(other)
    }
    and every cell, _ in @cells { @keeps_items(before, :cell(cell), grid, now) }
}

// Names a part of some holdings.
pub data Selection { names: Set<Text> = Set(), cells: Set<Cell> = Set() }

pub spec fn Selection.has(self, asset: Asset) -> Bool {
  match asset {
    :character(name) => @names.has(name)
    :cell(cell) => @cells.has(cell)
  }
}

pub fn Selection.add_all(edit self, other: Selection) {
  @names.add_all(other.names)
  @cells.add_all(other.cells)
}

pub fn Holdings.new(
  take characters: Map<Text, Character>,
  take cells: Map<Cell, Ground>,
) -> Holdings {
  require characters.all((_, character) => character.attack is none)

  Holdings { characters, cells }
}

pub fn Holdings.empty() -> Holdings { Holdings {} }
pub fn Holdings.is_empty(self) -> Bool { @characters.is_empty() and @cells.is_empty() }

// Returns the names in alphabetical order, which doesn't depend on when each character arrived.
pub fn Holdings.names(self) -> List<Text> {
  claim every name: Text { result.has(name) == @characters.has(name) }
  claim result.all_distinct(name => name)

  @characters.keys().sorted()
}

// Whether such an item lies on its tile, or will from its tick on, in a cell that's here.
pub spec fn Holdings.has_untaken(self, item: Item, grid: Grid) -> Bool {
  @cells.get(grid.cell_of(item.at)) is some(ground) and ground.has(item)
}

// Whether no item has been put on the ground. One that appears was in its cell all along.
pub spec fn Holdings.has_no_new_item(self, before: Holdings, grid: Grid) -> Bool {
  every item: Item {
    if @has_untaken(item, grid) { before.has_untaken(item, grid) }
  }
}

// Whether the item's cell is here, and it isn't.
pub spec fn Holdings.lacks(self, item: Item, grid: Grid) -> Bool {
  @cells.has(grid.cell_of(item.at)) and not @has_untaken(item, grid)
}

// Returns the earliest item that lies in this pile, or will.
pub fn Holdings.next_item(self, pile: Pile, grid: Grid) -> Item? {
  claim every item: Item {
    if item.pile() == pile and @has_untaken(item, grid) {
      result is some(first) and first.lies_in(pile, item.from)
    }
  }

  (try @cells.get(grid.cell_of(pile.at))).first(pile)
}

pub fn Holdings.everything(self) -> Selection {
  Selection { names: Set.of(@characters.keys()), cells: Set.of(@cells.keys()) }
}

pub spec fn Holdings.is_attacking(self, name: Text, foe: Text) -> Bool {
  @characters.get(name) is some(character)
    and character.attack is some(attack)
    and attack.foe == foe
}

pub spec fn Holdings.is_alive(self, name: Text) -> Bool {
  @characters.get(name) is some(character) and character.health > 0
}

// Whether no attack here is by or on someone who has fallen.
pub spec fn Holdings.spares_the_fallen(self) -> Bool {
  every name: Text, foe: Text {
    if @is_attacking(name, foe) { @is_alive(name) and @is_alive(foe) }
  }
}

// Whether these names include either all of each fight or none of it.
pub spec fn Holdings.keeps_fights_whole(self, names: Set<Text>) -> Bool {
  every name: Text, foe: Text {
    if @is_attacking(name, foe) { names.has(name) == names.has(foe) }
  }
}

// Whether the two are the same, or are joined by attacks: that is, whether they can't be parted
// without splitting a fight.
pub spec fn Holdings.are_in_one_fight(self, name: Text, other: Text) -> Bool {
  every party: Set<Text> {
    if @keeps_fights_whole(party) { party.has(name) == party.has(other) }
  }
}

// Whether the characters here are some of the others, unchanged, along with all who attack them.
pub spec fn Holdings.is_share_of(self, whole: Holdings) -> Bool {
  every name: Text {
    not @characters.has(name) or @characters.get(name) == whole.characters.get(name)
  }
    and every name: Text, foe: Text {
      if whole.is_attacking(name, foe) { @characters.has(name) == @characters.has(foe) }
    }
}

// Moves what's selected into new holdings.
pub fn Holdings.split_off(edit self, selection: Selection) -> Holdings {
  proved require @keeps_fights_whole(selection.names)
  claim every asset: Asset {
    if selection.has(asset) {
      result.agrees(old self, asset) and not @has(asset)
    } else {
      @agrees(old self, asset) and not result.has(asset)
    }
  }

  claim result.is_share_of(old self) and @is_share_of(old self)
  claim every item: Text { result.stock(item) + @stock(item) == (old self).stock(item) }

  prove every name, character in @characters {
    if character.attack is some(attack) {
      @is_attacking(name, attack.foe)
        and selection.names.has(name) == selection.names.has(attack.foe)
    }
  }

  part = Holdings {
    characters: @characters.filter((name, _) => selection.names.has(name)),
    cells: take_cells(edit @cells, selection.cells),
    debts: @debts.split_off(selection.cells),
  }

  @characters.retain((name, _) => not selection.names.has(name))
  prove every item: Text {
    count_carried(part.characters, item) + count_carried(@characters, item)
      == count_carried((old self).characters, item)
  } by {
    filter_sum(
      (old self).characters.entry_list(),
      entry => selection.names.has(entry.key),
      entry => entry.value.inventory.count_of(item),
    )
  }

  part
}

// This looks at no other cell, since a server may have a million.
fn take_cells(edit cells: Map<Cell, Ground>, wanted: Set<Cell>) -> Map<Cell, Ground> {
  claim every cell: Cell {
    if wanted.has(cell) {
      identical(result.get(cell), (old cells).get(cell)) and not cells.has(cell)
    } else {
      identical(cells.get(cell), (old cells).get(cell)) and not result.has(cell)
    }
  }

  claim every item: Text {
    count_untaken(result, item) + count_untaken(cells, item) == count_untaken(old cells, item)
  }

  var taken = Map<Cell, Ground>()
  for cell in wanted {
    if cells.swap_remove(cell) is some(ground) { taken[cell] = ground }
  }

  taken
}

// Whether these are the earlier holdings, along with all that's in the others, if there are any.
pub spec fn Holdings.has_joined(self, before: Holdings, others: Holdings?) -> Bool {
  every asset: Asset {
    if others is some(other) and other.has(asset) {
      @agrees(other, asset)
    } else {
      @agrees(before, asset)
    }
  }
}

pub fn Holdings.absorb(edit self, other: Holdings) {
  claim every asset: Asset {
    @agrees(if other.has(asset) { other } else { old self }, asset)
  }

  put_all(edit @characters, other.characters)
  put_all(edit @cells, other.cells)
  @debts.absorb(other.debts)
}

fn put_all<K: Key + Copy + Owned, V: Copy + Owned>(edit map: Map<K, V>, other: Map<K, V>) {
  claim every key: K {
    identical(map.get(key), if other.has(key) { other.get(key) } else { (old map).get(key) })
  }

  for key, value in other { map[key] = value }
}

pub fn Holdings.advance(edit self, name: Str, grid: Grid, now: Int) {
  claim @has_only_stepped(old self, name, grid, now)

  edit character = @characters[name]
  cell = grid.cell_of(character.at)
  if @cells.has(cell) { character.foothold = cell }
  character.advance(now)
}

pub spec fn Holdings.wants(self, name: Str, pile: Pile) -> Bool {
  @characters.get(name) is some(character)
    and character.at == pile.at
    and character.route.step() is some(:pick_up(wanted))
    and wanted == pile.name
}

pub type Pickup = picked_up | not_there | on_foreign_ground

// Takes an item from the character's tile, and ends that step of its route. This needs both the
// character and the cell, so an item can't be taken by a shadow, or by two servers.
pub fn Holdings.pick_up(edit self, name: Str, pile: Pile, grid: Grid, now: Int) -> Pickup {
  proved require @wants(name, pile)
  claim @has_only_stepped(old self, name, grid, now)

  // **Only a controlled character picks up,** only from this server's own ground, and not early.
  claim if result is :picked_up {
    (old self).characters.get(name) is some(before)
      and (old self).cells.get(grid.cell_of(before.at)) is some(ground)
      and any item: Item {
        ground.has(item) and item.at == before.at and item.name == pile.name and item.from <= now
      }
  }

  edit character = @characters[name]
  edit ground = @cells.get(grid.cell_of(character.at)) else return :on_foreign_ground
  character.route.finish_step()

  item = ground.pick_up(pile, now) else return :not_there
  character.inventory.push(item.name)
  :picked_up
}

// Ends a take that is known to find nothing, which needs no ground.
pub fn Holdings.skip_step(edit self, name: Str) { @characters[name].route.finish_step() }

// Starts the attacker's encounter at this position, and returns the foe's name.
pub fn Holdings.start_attack(edit self, name: Str, encounter: Size) -> Text {
  require @characters.has(@characters[name].encounters[encounter].attack.foe)
  claim @has_only_fought(old self)

  edit attacker = @characters[name]
  attack = attacker.encounters.remove(encounter).attack
  attacker.attack = attack
  attack.foe
}

// Fights one round, in which the attacker and its foe each lose a point of health. Returns how many
// rounds are left.
pub fn Holdings.trade_blows(edit self, name: Str) -> Count {
  claim @has_only_fought(old self)

  edit attack = @characters[name].attack else panic("only an attacker trades blows")
  attack.rounds -= 1
  (foe, rounds_left) = (copy attack.foe, attack.rounds)
  @characters[name].health -= 1
  @characters[foe].health -= 1
  rounds_left
}

pub fn Holdings.end_attack(edit self, name: Str) {
  claim @has_only_fought(old self)

  @characters[name].attack = none
}
