// The terms in which the claims say why something is handed over. None of this runs, and it
// leaves the work of the planner's helpers to definitions of its own.
import ./character { Character }
import ./grid { Cell, Grid, Tile }
import ./holdings { Holdings }
import ./items { Pile }
import ./peers { Peers }
import ./shadow { Shadow }
import ./world { Rules, ServerId, reach }

// Whether every tile of this server's is further from `at` than the margin is wide.
pub spec fn is_past_margin(holdings: Holdings, at: Tile, rules: Rules) -> Bool {
  every tile: Tile {
    if rules.grid.has(tile) and holdings.cells.has(rules.grid.cell_of(tile)) {
      (tile.x - at.x).abs() > rules.margin or (tile.y - at.y).abs() > rules.margin
    }
  }
}

// Whether the peer's latest news says that it owns this tile.
pub spec fn is_on_ground_of(peer: ServerId, at: Tile, peers: Peers, grid: Grid) -> Bool {
  peers.heard.get(peer) is some(heard) and heard.news.cells.has(grid.cell_of(at))
}

// Within the margin, this leaves out an item that the server has heard isn't there, or isn't yet.
pub spec fn wants_foreign_item(
  holdings: Holdings,
  character: Character,
  peers: Peers,
  rules: Rules,
  now: Int,
) -> Bool {
  character.health > 0
    and character.route.step() is some(:pick_up(name))
    and not holdings.cells.has(rules.grid.cell_of(character.at))
    and (is_past_margin(holdings, character.at, rules)
      or not peers.have_denied(Pile { name, at: character.at }, now, rules.grid))
}

// Whether the character is on either end of an attack that isn't a running one.
pub spec fn stands_to_fight(holdings: Holdings, name: Text) -> Bool {
  any attacker: Text {
    holdings.characters.get(attacker) is some(character)
      and character.attack is some(attack)
      and not attack.is_running
      and (attacker == name or attack.foe == name)
  }
}

// Whether the two are in reach, and one of them is due to attack the other.
pub spec fn is_facing(name: Text, character: Character, shadow: Shadow, now: Int) -> Bool {
  character.health > 0
    and shadow.health > 0
    and (character.at.x - shadow.at.x).abs() <= reach
    and (character.at.y - shadow.at.y).abs() <= reach
    and (shadow.quarry.has(name) or character.is_due_to_attack(shadow.name, now))
}

// The character has to have been on its tile already when the peer sent the shadow. Otherwise the
// two may never have been in reach at the same time.
pub spec fn faces_shadow_from(
  peer: ServerId,
  name: Text,
  character: Character,
  peers: Peers,
  now: Int,
) -> Bool {
  peers.heard.get(peer) is some(heard)
    and character.moved_at <= heard.news.tick
    and any shadow in heard.news.shadows { is_facing(name, character, shadow, now) }
}

// Whether the character is past the margin, on ground whose owner is known, with no fight to wait
// for.
pub spec fn is_due_to_cross(
  holdings: Holdings,
  name: Text,
  character: Character,
  peers: Peers,
  rules: Rules,
  now: Int,
) -> Bool {
  rules.grid.has(character.at)
    and is_past_margin(holdings, character.at, rules)
    and any peer: ServerId { is_on_ground_of(peer, character.at, peers, rules.grid) }
    and every peer: ServerId { not faces_shadow_from(peer, name, character, peers, now) }
}

// Whether the cell is owed to this peer, whose news is from after the cell was last taken over.
pub spec fn is_due_back(holdings: Holdings, cell: Cell, peer: ServerId, peers: Peers) -> Bool {
  holdings.debts.by_cell.get(cell) is some(debt)
    and debt.to == peer
    and peers.heard.get(peer) is some(heard)
    and heard.news.tick > debt.taken_at
}
