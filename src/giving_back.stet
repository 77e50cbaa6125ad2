// Returns the cells that were taken over from a server, once that server is heard from again.
import ./causes { is_due_back }
import ./fights { is_one_fight }
import ./followers { may_follow }
import ./grid { Cell }
import ./holdings { Holdings, Selection }
import ./ledger { Ledger }
import ./move { Move }
import ./peers { Peers }
import ./view { View }
import ./world { ServerId }

// Whether the selection is of cells that are due to this peer, with nobody who has no tie to them.
pub spec fn is_return(selection: Selection, to: ServerId, holdings: Holdings, view: View) -> Bool {
  every cell in selection.cells { is_due_back(holdings, cell, to, view.peers) }
    and every name in selection.names {
      any cell in selection.cells {
        holdings.cells.has(cell) and may_follow(cell, holdings, name, view.rules)
      }
    }
}

pub spec fn can_go_back(ledger: Ledger, cell: Cell, to: ServerId, peers: Peers) -> Bool {
  is_due_back(ledger.holdings, cell, to, peers) and ledger.link(to).parcel is none
}

// `groups` are the characters who would otherwise stay. Cells that have to wait for an earlier
// parcel's receipt are left out, so that they hold nothing else up.
pub fn returns(ledger: Ledger, groups: [List<Text>], view: View) -> List<Move> {
  proved require every group in groups { is_one_fight(ledger.holdings, group) }
  claim every move in result {
    move.reason is :back
      and ledger.holdings.keeps_fights_whole(move.selection.names)
      and is_return(move.selection, move.to, ledger.holdings, view)
  }

  claim every cell: Cell, to: ServerId {
    if can_go_back(ledger, cell, to, view.peers) {
      any move in result { move.to == to and move.selection.cells.has(cell) }
    }
  }

  var found = List<Move>(), leaving = Set<Text>()
  creditors = ledger.holdings.debts.creditors.keys().sorted()
  for index, to in creditors {
    invariant every cell: Cell, done: ServerId {
      if creditors[..index].has(done) and can_go_back(ledger, cell, done, view.peers) {
        any move in found { move.to == done and move.selection.cells.has(cell) }
      }
    }

    if not ledger.can_send(to) { continue }
    cells = cells_due(ledger.holdings, to, view.peers)
    if cells.is_empty() { continue }

    names = followers.of_cells(cells, ledger.holdings, groups, leaving, view.rules)
    leaving.add_all(names)
    found.push(Move { selection: Selection { names, cells }, to, reason: :back })
  }

  found
}

// News from the tick of a takeover, or an earlier one, may be from before the crash.
fn cells_due(holdings: Holdings, to: ServerId, peers: Peers) -> Set<Cell> {
  claim every cell: Cell { result.has(cell) == is_due_back(holdings, cell, to, peers) }

  peer = peers.heard.get(to) else return Set()
  owed = holdings.debts.creditors.get(to) else return Set()
  owed.filter(cell => holdings.debts.by_cell[cell].taken_at < peer.news.tick)
}
