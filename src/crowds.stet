// Redraws the borders when a server is crowded, by giving away one cell at a time.
import ./fights { is_one_fight }
import ./followers { may_follow }
import ./grid { Cell }
import ./holdings { Holdings, Selection }
import ./move { Move }
import ./view { View }
import ./world { Rules, ServerId }

// After giving or getting a cell, a server waits this many ticks for the new loads to be known.
const settling_ticks = 10

data Candidate { cell: Cell, to: ServerId, is_detached: Bool, heavier_load: Int }

// Whether the selection is one of this server's cells, with nobody who has no tie to it.
pub spec fn is_cell_with_followers(selection: Selection, holdings: Holdings, rules: Rules) -> Bool {
  selection.cells.size == 1 and every cell in selection.cells {
    holdings.cells.has(cell)
      and every name in selection.names { may_follow(cell, holdings, name, rules) }
  }
}

// `groups` are the characters who would otherwise stay.
pub fn redraw(holdings: Holdings, groups: [List<Text>], view: View) -> Move? {
  proved require every group in groups { is_one_fight(holdings, group) }
  claim if result is some(move) { holdings.keeps_fights_whole(move.selection.names) }
  claim if result is some(move) {
    move.reason is :crowd
      and groups.sum(group => group.size) > view.rules.crowd
      and is_cell_with_followers(move.selection, holdings, view.rules)
  }

  load = groups.sum(group => group.size)
  if load <= view.rules.crowd { return none }
  if view.redrawn_at is some(tick) and view.now - tick < settling_ticks { return none }

  followers_by_cell = followers.by_cell(holdings, groups, view.rules)
  var candidates = List<Candidate>()
  for cell, names in followers_by_cell {
    for to, peer in view.peers.heard {
      // The peer has to end up with less than we have now, or the crowd could bounce between us.
      their_load = peer.news.load + names.size
      if their_load >= load { continue }
      is_detached = not cell.neighbors().any(neighbor => peer.news.cells.has(neighbor))
      candidates.push(Candidate {
        cell,
        to,
        is_detached,
        heavier_load: max(their_load, load - names.size),
      })
    }
  }

  // A tie goes to the cell that was listed first, and so by the order that fights.groups gives.
  best = try candidates.min_by(each => (each.is_detached, each.heavier_load, each.to))
  Move {
    selection: Selection { names: followers_by_cell[best.cell], cells: Set.of([best.cell]) },
    to: best.to,
    reason: :crowd,
  }
}
