// Carries out a server's plan, by packing what's to leave into parcels.
part proofs/handover

import ./crossings { Turn }
import ./events { Cargo, Event, adds_no_miss }
import ./grid { Cell }
import ./holdings { Asset, Holdings, Selection }
import ./ledger { Ledger }
import ./move { Move }
import ./planner
import ./view { View }
import ./world { ServerId }

// The parcels that a server has packed in one turn.
pub type Parcels = List<Frozen<Holdings>>

// Whether the cells that have gone are just those in the parcels, and none has come.
pub spec fn hold_the_lost_cells(
  parcels: [Frozen<Holdings>],
  before: Ledger,
  after: Ledger,
) -> Bool {
  every cell: Cell {
    after.holdings.cells.has(cell)
      == (before.holdings.cells.has(cell)
        and every parcel in parcels { not parcel.cells.has(cell) })
  }
}

spec fn turn_of(before: Ledger, after: Ledger, view: View) -> Turn {
  Turn { before, after, peers: view.peers, rules: view.rules, now: view.now }
}

pub fn cross_borders(edit ledger: Ledger, view: View, edit events: List<Event>) -> Parcels {
  claim hold_the_lost_cells(result, old ledger, ledger)
  claim ledger.has_dated_parcels(old ledger, view.now)
  claim turn_of(old ledger, ledger, view).keeps_pacers()
  claim turn_of(old ledger, ledger, view).keeps_cells()
  claim turn_of(old ledger, ledger, view).gives_back()
  claim turn_of(old ledger, ledger, view).sends_strays()
  claim ledger.has_no_new_item(old ledger, view.rules.grid) and adds_no_miss(events, old events)

  moves = planner.plan(ledger, view)
  parcels = hand_over(edit ledger, moves, view.now, edit events)

  proof cells_stay(old ledger, ledger, moves, view)
  proof debts_are_paid(old ledger, ledger, moves, view)
  proof pacers_stay(old ledger, ledger, moves, view)
  proof strays_leave(old ledger, ledger, moves, view)
  proof items_stay(old ledger, ledger, view.rules.grid)
  parcels
}

spec fn is_planned(moves: [Move], peer: ServerId, asset: Asset) -> Bool {
  any move in moves { move.to == peer and move.selection.has(asset) }
}

// Nothing leaves unless it was planned.
spec fn has_packed_only(before: Ledger, after: Ledger, moves: [Move]) -> Bool {
  every asset: Asset, peer: ServerId {
    if after.has_packed(before, peer, asset) { is_planned(moves, peer, asset) }
  }
}

// All that was planned leaves, unless an earlier parcel is in its way.
spec fn has_packed_all(before: Ledger, after: Ledger, moves: [Move]) -> Bool {
  every asset: Asset, peer: ServerId {
    if is_planned(moves, peer, asset) and before.link(peer).parcel is none {
      not after.holdings.has(asset)
    }
  }
}

// Packs one parcel for each peer. A move that has to wait is simply planned again next turn.
fn hand_over(edit ledger: Ledger, moves: [Move], now: Int, edit events: List<Event>) -> Parcels {
  proved require every move in moves { ledger.holdings.keeps_fights_whole(move.selection.names) }
  claim ledger.has_only_sent(old ledger) and adds_no_miss(events, old events)
  claim ledger.has_dated_parcels(old ledger, now)
    and hold_the_lost_cells(result, old ledger, ledger)
  claim has_packed_only(old ledger, ledger, moves) and has_packed_all(old ledger, ledger, moves)

  // **Fights move together.** Each is still here, or is all in one parcel.
  claim ledger.has_divided(old ledger)

  // **Exact inventory.** Whatever is packed is just as it was on this server.
  claim every asset: Asset, peer: ServerId {
    if ledger.has_packed(old ledger, peer, asset) {
      ledger.link(peer).parcel is some(parcel) and parcel.agrees((old ledger).holdings, asset)
    }
  }

  // So is whatever stays.
  claim every asset: Asset {
    if ledger.holdings.has(asset) { ledger.holdings.agrees((old ledger).holdings, asset) }
  }

  claim every item: Text { ledger.stock(item) == (old ledger).stock(item) }

  var selections = Map<ServerId, Selection>()
  for index, move in moves {
    invariant every done in moves[..index] {
      every asset: Asset {
        if done.selection.has(asset) and ledger.can_send(done.to) {
          selections.get(done.to) is some(selection) and selection.has(asset)
        }
      }
    }

    invariant every peer, selection in selections {
      every asset: Asset {
        if selection.has(asset) { is_planned(moves, peer, asset) }
      }
    }

    invariant every _, selection in selections {
      ledger.holdings.keeps_fights_whole(selection.names)
    }

    invariant adds_no_miss(events, old events)

    if not ledger.can_send(move.to) { continue }
    selections.get_or_insert(move.to, Selection {}).add_all(move.selection)
    events.push(:gave(Cargo.of(ledger.holdings, move.selection), move.to, move.reason))
  }

  var parcels = Parcels()
  for peer, selection in selections {
    invariant ledger.has_only_sent(old ledger) and ledger.has_dated_parcels(old ledger, now)
    invariant ledger.has_divided(old ledger) and hold_the_lost_cells(parcels, old ledger, ledger)

    // The links that are still to be used stay free. The prover is slow to find this by itself.
    invariant every to, _ in selections { not _rest.has(to) or ledger.link(to).parcel is none }
    invariant every to, sent in selections {
      _rest.has(to) or every asset: Asset { not (sent.has(asset) and ledger.holdings.has(asset)) }
    }

    invariant every item: Text { ledger.stock(item) == (old ledger).stock(item) }
    invariant has_packed_only(old ledger, ledger, moves)
    invariant every asset: Asset {
      if ledger.holdings.has(asset) { ledger.holdings.agrees((old ledger).holdings, asset) }
    }

    invariant every asset: Asset, to: ServerId {
      if ledger.has_packed(old ledger, to, asset) {
        ledger.link(to).parcel is some(parcel) and parcel.agrees((old ledger).holdings, asset)
      }
    }

    prove every name: Text, foe: Text {
      if ledger.holdings.is_attacking(name, foe) {
        ledger.holdings.agrees((old ledger).holdings, :character(name))
          and (old ledger).holdings.is_attacking(name, foe)
      }
    }

    parcels.push(ledger.send(peer, selection, now))
  }

  parcels
}
