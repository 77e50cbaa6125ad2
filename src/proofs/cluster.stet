// Why news that an item isn't there is true when it's sent, and stays so, and why moving a fight
// can't put the fallen in it.
part of cluster

import ../custody { Servers, is_untaken_at }

spec fn has_one_holder(servers: Servers, item: Item, grid: Grid) -> Bool {
  asset = Asset.cell(grid.cell_of(item.at))
  every place: Place, other: Place {
    if is_at(servers, place, asset) and is_at(servers, other, asset) { place == other }
  }
}

proof fn owner_knows_best(servers: Servers, id: ServerId, item: Item, grid: Grid) {
  require has_one_holder(servers, item, grid), is_at(servers, :on(id), :cell(grid.cell_of(item.at)))
  claim every place: Place {
    if is_untaken_at(servers, place, item, grid) { place == :on(id) }
  }
}

// Whatever is somewhere new has come from `source`.
spec fn has_come_from(source: Place, before: Servers, after: Servers, grid: Grid) -> Bool {
  every item: Item, place: Place {
    if is_untaken_at(after, place, item, grid) {
      is_untaken_at(before, place, item, grid) or is_untaken_at(before, source, item, grid)
    }
  }
}

proof fn no_item_is_new(source: Place, before: Servers, after: Servers, grid: Grid) {
  require has_come_from(source, before, after, grid)
  claim has_no_new_item(before, after, grid)
}

// A takeover only moves things. So it loses and makes up no asset, puts no item on the ground, and
// brings nobody who has fallen into a fight.
proof fn takeover_keeps_invariants(
  before: Servers,
  after: Servers,
  id: ServerId,
  peer: ServerId,
  grid: Grid,
) {
  require every asset: Asset, place: Place {
    if is_at(before, place, asset) {
      is_intact(before, place, after, after_takeover(place, id, peer), asset)
    }
  }

  require every asset: Asset, place: Place {
    if is_at(after, place, asset) {
      any origin: Place {
        is_at(before, origin, asset) and after_takeover(origin, id, peer) == place
      }
    }
  }

  claim every asset: Asset { is_anywhere(after, asset) == is_anywhere(before, asset) }
  claim has_no_new_item(before, after, grid)
  claim if spares_the_fallen(before) { spares_the_fallen(after) } by {
    fallen_stay_spared(before, after)
  }

  prove every item: Item, place: Place {
    if is_untaken_at(after, place, item, grid) { is_untaken(before, item, grid) }
  } by {
    prove is_at(after, place, :cell(grid.cell_of(item.at)))
  }
}

// Whether all the characters who were at `origin` are now at `place`, unchanged.
spec fn have_all_moved(before: Servers, origin: Place, after: Servers, place: Place) -> Bool {
  every name: Text {
    if is_at(before, origin, :character(name)) {
      is_intact(before, origin, after, place, :character(name))
    }
  }
}

proof fn fallen_stay_spared(before: Servers, after: Servers) {
  require spares_the_fallen(before)
  require every name: Text, place: Place {
    if is_at(after, place, :character(name)) {
      any origin: Place {
        is_at(before, origin, :character(name)) and have_all_moved(before, origin, after, place)
      }
    }
  }

  claim spares_the_fallen(after)

  prove every place: Place, name: Text, foe: Text {
    if contents(after, place) is some(holdings) and holdings.is_attacking(name, foe) {
      holdings.is_alive(name) and holdings.is_alive(foe)
    }
  }
}
