// One tick of the game, for the characters that a server controls.
import ./events { Event }
import ./holdings { Holdings }
import ./view { View }

pub fn play(edit holdings: Holdings, view: View, edit events: List<Event>) {
  for name in holdings.names() { follow_route(edit holdings, name, view, edit events) }
}

fn follow_route(edit holdings: Holdings, name: Str, view: View, edit events: List<Event>) {
  from = holdings.characters[name].at
  holdings.advance(name)
  onto = holdings.characters[name].at
  if view.owner_of(holdings, from) != view.owner_of(holdings, onto) {
    events.push(:stepped_over(name, onto))
  }
}
