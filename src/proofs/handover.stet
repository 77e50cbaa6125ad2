// Why carrying out a plan keeps the rules in crossings.stet.
part of handover

import ../causes { is_due_back, is_past_margin }
import ../crossings { is_party }
import ../followers
import ../giving_back
import ../grid { Grid }
import ../items { Item }

proof fn items_stay(before: Ledger, after: Ledger, grid: Grid) {
  require every asset: Asset {
    if after.holdings.has(asset) { after.holdings.agrees(before.holdings, asset) }
  }

  require every asset: Asset, peer: ServerId {
    if after.has_packed(before, peer, asset) {
      after.link(peer).parcel is some(parcel) and parcel.agrees(before.holdings, asset)
    }
  }

  claim after.has_no_new_item(before, grid)

  prove every item: Item {
    if after.still_has(before, item, grid) { before.holdings.has_untaken(item, grid) }
  } by {
    asset = Asset.cell(grid.cell_of(item.at))
    prove after.holdings.has(asset) or any peer: ServerId { after.has_packed(before, peer, asset) }
  }
}

proof fn party_was_whole(whole: Holdings, share: Holdings, party: Set<Text>) {
  require share.is_share_of(whole), is_party(share, party)
  claim whole.keeps_fights_whole(party)
}

proof fn cells_stay(before: Ledger, after: Ledger, moves: [Move], view: View) {
  require every move in moves { planner.is_justified(before.holdings, move, view) }
  require after.has_only_sent(before), has_packed_only(before, after, moves)
  claim turn_of(before, after, view).keeps_cells()

  prove every cell: Cell {
    if turn_of(before, after, view).gave_away(cell) {
      before.holdings.characters.size > view.rules.crowd or any to: ServerId {
        is_due_back(before.holdings, cell, to, view.peers)
          and after.has_packed(before, to, :cell(cell))
      }
    }
  } by {
    prove before.holdings.has(:cell(cell)) and not after.holdings.has(:cell(cell))
  }
}

proof fn debts_are_paid(before: Ledger, after: Ledger, moves: [Move], view: View) {
  require every move in moves { planner.is_justified(before.holdings, move, view) }
  require planner.gives_back_all(before, moves, view), after.has_only_sent(before)
  require has_packed_only(before, after, moves), has_packed_all(before, after, moves)
  claim turn_of(before, after, view).gives_back()

  prove every cell: Cell, to: ServerId {
    if before.holdings.cells.has(cell) and giving_back.can_go_back(before, cell, to, view.peers) {
      after.has_packed(before, to, :cell(cell))
    }
  } by {
    prove every peer: ServerId {
      if is_planned(moves, peer, :cell(cell)) { peer == to }
    }
  }
}

// A party leaves by a move whose cause is in that party.
proof fn move_had_errand(
  before: Ledger,
  after: Ledger,
  move: Move,
  view: View,
  parcel: Holdings,
  party: Set<Text>,
  name: Text,
) {
  require planner.is_justified(before.holdings, move, view)
  require parcel.is_share_of(before.holdings), is_party(parcel, party)
  require party.has(name), move.selection.names.has(name)
  require every cell in move.selection.cells { not after.holdings.has(:cell(cell)) }
  claim is_past_margin(before.holdings, parcel.characters[name].at, view.rules)
    or any member in party {
      turn_of(before, after, view).has_errand(move.to, parcel, member)
    }

  party_was_whole(before.holdings, parcel, party)
  turn = turn_of(before, after, view)
  prove every other: Text {
    if before.holdings.are_in_one_fight(name, other) {
      party.has(other) and parcel.characters.get(other) == before.holdings.characters.get(other)
    }
  }

  if move.reason is :crowd {
    cell = move.selection.cells.key_at(0)
    prove turn.gave_away(cell) and followers.may_follow(cell, before.holdings, name, view.rules)
  }

  if move.reason is :back {
    prove any cell in move.selection.cells {
      turn.gave_away(cell) and followers.may_follow(cell, before.holdings, name, view.rules)
    }
  }
}

proof fn pacers_stay(before: Ledger, after: Ledger, moves: [Move], view: View) {
  require every move in moves { planner.is_justified(before.holdings, move, view) }
  require after.has_divided(before)
  require has_packed_only(before, after, moves), has_packed_all(before, after, moves)
  claim turn_of(before, after, view).keeps_pacers()

  prove every to: ServerId, name: Text, party: Set<Text> {
    if after.has_packed(before, to, :character(name)) and party.has(name) {
      parcel = after.link(to).parcel else before.holdings
      not is_party(parcel, party)
        or is_past_margin(before.holdings, parcel.characters[name].at, view.rules)
        or any member in party { turn_of(before, after, view).has_errand(to, parcel, member) }
    }
  } by {
    prove is_planned(moves, to, :character(name))
    if after.link(to).parcel is some(parcel)
        and is_party(parcel, party)
        and moves.first_where(move => move.to == to and move.selection.names.has(name))
          is some(move) {
      prove every cell in move.selection.cells { is_planned(moves, to, :cell(cell)) }
      move_had_errand(before, after, move, view, parcel, party, name)
    }
  }
}

// A party that could have crossed was planned to, and the link for that move was free.
proof fn stray_was_held_up(
  before: Ledger,
  after: Ledger,
  moves: [Move],
  view: View,
  party: Set<Text>,
  name: Text,
) {
  require every move in moves { planner.is_justified(before.holdings, move, view) }
  require planner.moves_all_who_are_due(before.holdings, moves, view)
  require after.holdings.is_share_of(before.holdings), has_packed_all(before, after, moves)
  require is_party(after.holdings, party), party.has(name)
  claim any member in party { not turn_of(before, after, view).could_have_crossed(member) }

  party_was_whole(before.holdings, after.holdings, party)

  // Suppose that they all could have. Then they'd have been packed, and wouldn't be here.
  if every member in party { turn_of(before, after, view).could_have_crossed(member) } {
    if moves.first_where(
      move => move.reason is not :crowd | :back and move.selection.names.has(name)
    ) is some(move) {
      prove planner.has_cause(before.holdings, move, view)
      prove any cause in party {
        planner.is_cause(before.holdings, cause, move.to, move.reason, view)
      }

      prove before.link(move.to).parcel is none
      prove is_planned(moves, move.to, :character(name))
    }
  }
}

proof fn strays_leave(before: Ledger, after: Ledger, moves: [Move], view: View) {
  require every move in moves { planner.is_justified(before.holdings, move, view) }
  require planner.moves_all_who_are_due(before.holdings, moves, view)
  require after.has_divided(before), has_packed_all(before, after, moves)
  claim turn_of(before, after, view).sends_strays()

  prove every name: Text, party: Set<Text> {
    if is_party(after.holdings, party) and party.has(name) {
      any member in party { not turn_of(before, after, view).could_have_crossed(member) }
    }
  } by {
    stray_was_held_up(before, after, moves, view, party, name)
  }
}
