// One tick of the game, for the characters that a server controls.
import ./events { Event }
import ./fights
import ./holdings { Holdings }
import ./meetings
import ./view { View }

pub fn play(edit holdings: Holdings, view: View, edit events: List<Event>) {
  claim holdings.has_same_assets(old holdings)

  names = holdings.names()
  for name in names {
    fights.start_attack(edit holdings, name, view.now, edit events)
  }

  // Someone who stands to fight doesn't also walk in the tick of the last round.
  halted = fights.halted(holdings)
  waiting = meetings.find(holdings, view)
  for name in names { fights.fight_round(edit holdings, name, edit events) }

  for name in names {
    if halted.has(name) or waiting.has(name) or holdings.characters[name].has_fallen() { continue }
    if holdings.characters[name].wanted_item() is some(item) {
      pick_up(edit holdings, name, copy item, view, edit events)
    } else {
      walk(edit holdings, name, view, edit events)
    }
  }
}

fn pick_up(edit holdings: Holdings, name: Str, item: Str, view: View, edit events: List<Event>) {
  match holdings.pick_up(name, item, view.rules.grid) {
    :picked_up => events.push(:picked_up(name, item))
    :not_there => events.push(:found_nothing(name, item))
    :on_foreign_ground => {}  // The character waits here to be handed to the cell's owner.
  }
}

fn walk(edit holdings: Holdings, name: Str, view: View, edit events: List<Event>) {
  from = holdings.characters[name].at
  holdings.advance(name)
  onto = holdings.characters[name].at
  if view.owner_of(holdings, from) != view.owner_of(holdings, onto) {
    events.push(:stepped_over(name, onto))
  }
}
