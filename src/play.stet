// One tick of the game, for the characters that a server controls.
import ./events { Event, adds_no_miss, tells_of_miss }
import ./fights
import ./holdings { Asset, Holdings }
import ./items { Item, Pile }
import ./meetings
import ./planner
import ./view { View }

// Whether this server can tell that no such item lies on its tile, or will.
spec fn is_missing(holdings: Holdings, item: Item, view: View) -> Bool {
  holdings.lacks(item, view.rules.grid)
    or view.peers.have_denied(item.pile(), item.from, view.rules.grid)
}

// Returns the piles that anything was picked up from.
pub fn play(edit holdings: Holdings, view: View, edit events: List<Event>) -> List<Pile> {
  proved require events.is_empty()
  claim holdings.has_same_assets(old holdings)
  claim holdings.spares_the_fallen()

  // **Play neither makes nor destroys an item,** and only a pickup changes an inventory.
  claim holdings.has_same_stock(old holdings)
  claim every asset: Asset {
    if holdings.has(asset) {
      holdings.keeps_items(old holdings, asset, view.rules.grid, view.now)
    }
  }

  claim holdings.has_no_new_item(old holdings, view.rules.grid)
  claim every name: Text, item: Item {
    if tells_of_miss(events, old holdings, name, item, view.now) {
      is_missing(holdings, item, view)
    }
  }

  names = holdings.names()
  fights.start_attacks(edit holdings, names, view.now, edit events)

  // This is settled before the rounds, so that someone who stands to fight doesn't also walk in the
  // tick of the last one.
  var halted = fights.halted(holdings)
  halted.add_all(meetings.waiting(holdings, view))

  fights.fight_rounds(edit holdings, names, edit events)
  follow_routes(edit holdings, names, halted, view, edit events)
}

// Has each character who isn't halted spend this tick on its route, in the order of `names`.
// Returns the piles that anything was picked up from.
fn follow_routes(
  edit holdings: Holdings,
  names: [Text],
  halted: Set<Text>,
  view: View,
  edit events: List<Event>,
) -> List<Pile> {
  proved require names.all_distinct(name => name) and adds_no_miss(events, [])
  proved require holdings.spares_the_fallen()
  claim holdings.has_same_assets(old holdings) and holdings.has_same_stock(old holdings)
  claim holdings.spares_the_fallen() and holdings.has_no_new_item(old holdings, view.rules.grid)
  claim every asset: Asset {
    if holdings.has(asset) {
      holdings.keeps_items(old holdings, asset, view.rules.grid, view.now)
    }
  }

  claim every name: Text, item: Item {
    if tells_of_miss(events, old holdings, name, item, view.now) {
      is_missing(holdings, item, view)
    }
  }

  spec (before, grid) = (holdings, view.rules.grid)
  var picked_from = List<Pile>()
  for index, name in names {
    // No cell gains an item, not even as one appears.
    invariant holdings.has_no_new_item(before, grid)

    // So what was missing for one character is still missing after the later ones have acted.
    invariant every each: Text, item: Item {
      if tells_of_miss(events, before, each, item, view.now) { is_missing(holdings, item, view) }
    }

    invariant every cell, _ in holdings.cells {
      holdings.keeps_items(before, :cell(cell), grid, view.now)
    }

    invariant every each, _ in holdings.characters {
      holdings.keeps_items(before, :character(each), grid, view.now)
    }

    // Each character acts once, so it can't pick up a second item.
    invariant every later in index..names.size {
      holdings.characters.get(names[later]) == before.characters.get(names[later])
    }

    // Someone who has fallen in this tick's round of a running fight isn't among the halted.
    if halted.has(name) or holdings.characters[name].has_fallen() { continue }
    if holdings.characters[name].wanted_pile() is some(pile) {
      spec cell = grid.cell_of(holdings.characters[name].at)
      prove if holdings.cells.has(cell) {
        holdings.keeps_items(before, :cell(cell), grid, view.now)
      }

      if pick_up(edit holdings, name, pile, view, edit events) { picked_from.push(pile) }
    } else {
      walk(edit holdings, name, view, edit events)
    }
  }

  picked_from
}

// Returns whether the character got an item.
fn pick_up(
  edit holdings: Holdings,
  name: Str,
  pile: Pile,
  view: View,
  edit events: List<Event>,
) -> Bool {
  proved require holdings.wants(name, pile)
  claim holdings.has_only_stepped(old holdings, name, view.rules.grid, view.now)
  claim holdings.has_no_new_item(old holdings, view.rules.grid)

  // The item is missing as the take begins, so nobody later in the turn can have made that true.
  claim every each: Text, wanted: Text {
    if events.has(:found_nothing(each, wanted))
        and not (old events).has(:found_nothing(each, wanted)) {
      each == name
        and (old holdings).characters.get(name) is some(character)
        and every missed: Item {
          if missed.name == wanted and missed.at == character.at and missed.from <= view.now {
            is_missing(old holdings, missed, view)
          }
        }
    }
  }

  outcome = holdings.pick_up(name, pile, view.rules.grid, view.now)
  match outcome {
    :picked_up => events.push(:picked_up(name, pile.name))
    :not_there => events.push(:found_nothing(name, pile.name))
    :on_foreign_ground => {
      // If the item may be there, the character waits here to be handed to the cell's owner.
      if not planner.is_futile(holdings, pile, view) { return false }
      holdings.skip_step(name)
      events.push(:found_nothing(name, pile.name))
    }
  }

  outcome is :picked_up
}

fn walk(edit holdings: Holdings, name: Str, view: View, edit events: List<Event>) {
  claim holdings.has_only_stepped(old holdings, name, view.rules.grid, view.now)
  claim identical(holdings.cells, (old holdings).cells) and adds_no_miss(events, old events)

  from = holdings.characters[name].at
  holdings.advance(name, view.rules.grid, view.now)
  onto = holdings.characters[name].at
  if view.rules.grid.cell_of(from) != view.rules.grid.cell_of(onto) {
    events.push(:changed_cell(name, from, onto))
  }
}
