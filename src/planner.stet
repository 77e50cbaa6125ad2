// Decides what a server should hand over, and to whom.
import ./events { Reason }
import ./grid { Tile }
import ./holdings { Holdings, Selection }
import ./view { View }
import ./world { Rules, ServerId }

pub data Move { selection: Selection, to: ServerId, reason: Reason }

pub fn plan(holdings: Holdings, view: View) -> List<Move> {
  holdings.names().filter_map(name => border_move(holdings, name, view))
}

fn is_within_margin(holdings: Holdings, tile: Tile, rules: Rules) -> Bool {
  rules.grid.cells_near(tile, rules.margin).any(cell => holdings.cells.has(cell))
}

// The margin lies on both sides of a border, so a character who has just been handed over has to
// walk back across all of it to be handed over again.
fn border_move(holdings: Holdings, name: Text, view: View) -> Move? {
  at = holdings.characters[name].at
  if is_within_margin(holdings, at, view.rules) { return none }

  Move {
    selection: Selection { names: Set.of([name]) },
    to: try view.owner_of(holdings, at),
    reason: :strayed,
  }
}
