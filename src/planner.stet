// Decides what a server should hand over, and to whom.
import ./character { Character }
import ./events { Reason }
import ./grid { Tile }
import ./holdings { Holdings, Selection }
import ./view { View }
import ./world { Rules, ServerId }

pub data Move { selection: Selection, to: ServerId, reason: Reason }

pub fn plan(holdings: Holdings, view: View) -> List<Move> {
  holdings.names().filter_map(name => next_move(holdings, name, view))
}

fn is_within_margin(holdings: Holdings, tile: Tile, rules: Rules) -> Bool {
  rules.grid.cells_near(tile, rules.margin).any(cell => holdings.cells.has(cell))
}

fn next_move(holdings: Holdings, name: Text, view: View) -> Move? {
  character = holdings.characters[name]
  reason = try reason_to_leave(holdings, character, view.rules)
  Move {
    selection: Selection { names: Set.of([name]) },
    to: try view.owner_of(holdings, character.at),
    reason,
  }
}

// The margin lies on both sides of a border, so a character who has just been handed over has to
// walk back across all of it to be handed over again.
fn reason_to_leave(holdings: Holdings, character: Character, rules: Rules) -> Reason? {
  if holdings.cells.has(rules.grid.cell_of(character.at)) { return none }
  if character.wanted_item() is not none { return :pickup }
  if is_within_margin(holdings, character.at, rules) { none } else { :strayed }
}
