// Decides what a server should hand over, and to whom.
import ./causes {
  faces_shadow_from, is_due_to_cross, is_on_ground_of, is_past_margin, stands_to_fight,
  wants_foreign_item,
}
import ./crowds
import ./events { Reason }
import ./fights
import ./giving_back
import ./grid { Cell, Tile }
import ./holdings { Holdings, Selection }
import ./items { Pile }
import ./ledger { Ledger }
import ./meetings
import ./move { Move }
import ./view { View }
import ./world { Rules, ServerId }

spec fn has_strayed(holdings: Holdings, name: Text, rules: Rules) -> Bool {
  holdings.characters.get(name) is some(character) and is_past_margin(holdings, character.at, rules)
}

// Whether this character is a reason for its whole fight to go to that server.
pub spec fn is_cause(
  holdings: Holdings,
  name: Text,
  to: ServerId,
  reason: Reason,
  view: View,
) -> Bool {
  grid = view.rules.grid
  holdings.characters.get(name) is some(character) and match reason {
    // A world file can't put a character off the map, but the types allow it.
    :strayed => is_on_ground_of(to, character.at, view.peers, grid) or not grid.has(character.at)
    :pickup => is_on_ground_of(to, character.at, view.peers, grid)
      and wants_foreign_item(holdings, character, view.peers, view.rules, view.now)
      and not stands_to_fight(holdings, name)
    :meeting => faces_shadow_from(to, name, character, view.peers, view.now)
    :crowd | :back => false
  }
}

// Whether the move is of one fight, or of one character who isn't fighting, and its reason is true.
pub spec fn has_cause(holdings: Holdings, move: Move, view: View) -> Bool {
  names = move.selection.names
  move.selection.cells.is_empty() and any cause in names {
    is_cause(holdings, cause, move.to, move.reason, view)
      and every name in names { holdings.are_in_one_fight(name, cause) }
  }
}

pub spec fn is_justified(holdings: Holdings, move: Move, view: View) -> Bool {
  match move.reason {
    :strayed => has_cause(holdings, move, view)
      and every name in move.selection.names { has_strayed(holdings, name, view.rules) }
    :pickup | :meeting => has_cause(holdings, move, view)
    :crowd => holdings.characters.size > view.rules.crowd
      and crowds.is_cell_with_followers(move.selection, holdings, view.rules)
    :back => giving_back.is_return(move.selection, move.to, holdings, view)
  }
}

spec fn is_due(holdings: Holdings, name: Text, view: View) -> Bool {
  holdings.characters.get(name) is some(character)
    and is_due_to_cross(holdings, name, character, view.peers, view.rules, view.now)
}

// Whether these are whole fights or lone characters, and every one of them is due to cross.
pub spec fn are_all_due(holdings: Holdings, party: Set<Text>, view: View) -> Bool {
  holdings.keeps_fights_whole(party) and every name in party { is_due(holdings, name, view) }
}

pub spec fn is_moved(moves: [Move], name: Text) -> Bool {
  any move in moves {
    move.reason is not :crowd | :back and move.selection.names.has(name)
  }
}

pub spec fn moves_all_who_are_due(holdings: Holdings, moves: [Move], view: View) -> Bool {
  every party: Set<Text>, name: Text {
    if are_all_due(holdings, party, view) and party.has(name) { is_moved(moves, name) }
  }
}

pub spec fn gives_back_all(ledger: Ledger, moves: [Move], view: View) -> Bool {
  every cell: Cell, to: ServerId {
    if giving_back.can_go_back(ledger, cell, to, view.peers) {
      any move in moves { move.to == to and move.selection.cells.has(cell) }
        and every move in moves { move.reason is not :crowd }
    }
  }
}

pub fn plan(ledger: Ledger, view: View) -> List<Move> {
  // **Fights move together.** A move has either all of a fight or none of it.
  claim every move in result { ledger.holdings.keeps_fights_whole(move.selection.names) }

  // **Pacing.** Nobody is handed over unless the reason that's given is true.
  claim every move in result { is_justified(ledger.holdings, move, view) }

  // **Crossing.** Whoever is past the margin, along with all of its fight, is handed over.
  claim moves_all_who_are_due(ledger.holdings, result, view)

  // **Giving back.** Each cell that can go back does, and no crowd is spread in that turn.
  claim gives_back_all(ledger, result, view)

  holdings = ledger.holdings
  halted = fights.halted(holdings)
  hosts = meetings.hosts(holdings, view)
  var moves = List<Move>(), staying = List<List<Text>>()
  groups = fights.groups(holdings)
  spec all_groups = groups
  for index, group in take groups {
    invariant every move in moves { is_justified(holdings, move, view) }

    invariant every done in all_groups[..index] {
      any name in done { not is_due(holdings, name, view) }
        or every name in done { is_moved(moves, name) }
    }

    invariant staying.sum(each => each.size) <= all_groups[..index].sum(each => each.size)

    if destination(holdings, group, halted, hosts, view) is some((to, reason)) {
      moves.push(Move { selection: Selection { names: Set.of(group) }, to, reason })
    } else {
      staying.push(group)
    }
  }

  prove every party: Set<Text>, name: Text {
    if are_all_due(holdings, party, view) and party.has(name) { is_moved(moves, name) }
  } by {
    prove holdings.characters.has(name)
    prove every group in all_groups {
      if group.has(name) {
        every other in group { party.has(other) }
      }
    }
  }

  returns = giving_back.returns(ledger, staying, view)
  if returns.is_empty() and crowds.redraw(holdings, staying, view) is some(move) {
    moves.push(move)
  }

  moves.append(returns)
  moves
}

// Returns none if the group should stay, or if it isn't known whose ground it's on. If its members
// would go to different servers for a take or past the margin, the first decides, in the order that
// fights.groups gives.
fn destination(
  holdings: Holdings,
  group: [Text],
  halted: Set<Text>,
  hosts: Map<Text, ServerId>,
  view: View,
) -> (ServerId, Reason)? {
  proved require every name, host in hosts { meetings.is_meeting(holdings, name, host, view) }
  proved require every name, character in holdings.characters {
    if character.health == 0 or stands_to_fight(holdings, name) { halted.has(name) }
  }

  claim if result is some((_, :strayed)) {
    every name in group { has_strayed(holdings, name, view.rules) }
  }

  claim if result is some((to, reason)) {
    any name in group { is_cause(holdings, name, to, reason, view) }
  }

  claim if result is none {
    any name in group { not is_due(holdings, name, view) }
  }

  if group.filter_map(name => hosts.get(name)).min() is some(host) {
    return if host == view.me { none } else { (host, :meeting) }
  }

  if group.first_where(name => needs_foreign_ground(holdings, name, halted, view)) is some(name) {
    return (try view.owner_of(holdings, holdings.characters[name].at), :pickup)
  }

  // The margin lies on both sides of a border, so a character who has just been handed over has to
  // walk back across all of it to be handed over again. A fight stays until its last member has
  // left.
  if group.any(name => is_within_margin(holdings, holdings.characters[name].at, view.rules)) {
    return none
  }

  (try view.owner_of(holdings, holdings.characters[group[0]].at), :strayed)
}

fn needs_foreign_ground(holdings: Holdings, name: Str, halted: Set<Text>, view: View) -> Bool {
  character = holdings.characters[name]
  character.wanted_pile() is some(pile)
    and not halted.has(name)
    and not holdings.cells.has(view.rules.grid.cell_of(pile.at))
    and not is_futile(holdings, pile, view)
}

// Whether a take on foreign ground is played here, as one that finds nothing. The plan asks about
// this tick too, though the take comes in the next, or an item would move someone before it
// appears.
pub fn is_futile(holdings: Holdings, pile: Pile, view: View) -> Bool {
  view.peers.rule_out(pile, view.now, view.rules.grid)
    and is_within_margin(holdings, pile.at, view.rules)
}

pub fn is_within_margin(holdings: Holdings, tile: Tile, rules: Rules) -> Bool {
  claim result or is_past_margin(holdings, tile, rules)
  claim if result and rules.grid.has(tile) { not is_past_margin(holdings, tile, rules) }

  rules.grid.cells_near(tile, rules.margin).any(cell => holdings.cells.has(cell))
}
