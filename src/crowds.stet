// Redraws the borders when a server is crowded, by giving away one cell at a time.
import ./fights { is_one_fight }
import ./grid { Cell }
import ./holdings { Holdings, Selection }
import ./move { Move }
import ./view { View }
import ./world { Rules, ServerId }

// After giving or getting a cell, a server waits this many ticks for the new loads to be known.
const settling_ticks = 10

data Candidate { cell: Cell, to: ServerId, is_detached: Bool, heavier_load: Int }

pub spec fn is_in_margin_of(cell: Cell, holdings: Holdings, name: Text, rules: Rules) -> Bool {
  holdings.characters.get(name) is some(character)
    and rules.grid.is_near(cell, character.at, rules.margin)
}

// Whether the character, or someone in its fight, is in this cell or its margin.
pub spec fn may_follow(cell: Cell, holdings: Holdings, name: Text, rules: Rules) -> Bool {
  any other: Text {
    holdings.are_in_one_fight(name, other) and is_in_margin_of(cell, holdings, other, rules)
  }
}

// Whether the selection is one of this server's cells, with nobody who has no tie to it.
pub spec fn is_cell_with_followers(selection: Selection, holdings: Holdings, rules: Rules) -> Bool {
  selection.cells.size == 1 and every cell in selection.cells {
    holdings.cells.has(cell)
      and every name in selection.names { may_follow(cell, holdings, name, rules) }
  }
}

// `groups` are the characters who would otherwise stay.
pub fn redraw(holdings: Holdings, groups: [List<Text>], view: View) -> Move? {
  proved require every group in groups { is_one_fight(holdings, group) }
  claim if result is some(move) { holdings.keeps_fights_whole(move.selection.names) }
  claim if result is some(move) {
    move.reason is :crowd
      and groups.sum(group => group.size) > view.rules.crowd
      and is_cell_with_followers(move.selection, holdings, view.rules)
  }

  load = groups.sum(group => group.size)
  if load <= view.rules.crowd { return none }
  if view.redrawn_at is some(tick) and view.now - tick < settling_ticks { return none }

  followers = followers_by_cell(holdings, groups, view.rules)
  var candidates = List<Candidate>()
  for cell, names in followers {
    for to, peer in view.peers.heard {
      // The peer has to end up with less than we have now, or the crowd could bounce between us.
      their_load = peer.news.load + names.size
      if their_load >= load { continue }
      is_detached = not cell.neighbors().any(neighbor => peer.news.cells.has(neighbor))
      candidates.push(Candidate {
        cell,
        to,
        is_detached,
        heavier_load: max(their_load, load - names.size),
      })
    }
  }

  best = try candidates.min_by(each => (each.is_detached, each.heavier_load, each.to))
  Move {
    selection: Selection { names: followers[best.cell], cells: Set.of([best.cell]) },
    to: best.to,
    reason: :crowd,
  }
}

// Returns who would go along with each cell. Cells that nobody would follow are left out.
fn followers_by_cell(
  holdings: Holdings,
  groups: [List<Text>],
  rules: Rules,
) -> Map<Cell, Set<Text>> {
  proved require every group in groups { is_one_fight(holdings, group) }
  claim every _, names in result { holdings.keeps_fights_whole(names) }
  claim every cell, names in result {
    holdings.cells.has(cell) and every name in names { may_follow(cell, holdings, name, rules) }
  }

  var followers = Map<Cell, Set<Text>>()
  for group in groups {
    for cell in anchors(holdings, group, rules) {
      followers.get_or_insert(cell, Set()).extend(group)
    }
  }

  followers
}

// A group goes with any cell that a member stands in, or with the only cell whose margin it's in.
// One who has stepped off this server's ground counts as being in the cell that it left. Otherwise
// a pacer could be left behind, stray after its cell, and crowd the new owner into giving it back.
fn anchors(holdings: Holdings, group: [Text], rules: Rules) -> Set<Cell> {
  claim every cell in result { is_nearby(cell, holdings, group, rules) }

  Ties { stood_in, nearby } = ties_of(holdings, group, rules)
  if nearby.size == 1 { nearby } else { stood_in.filter(cell => nearby.has(cell)) }
}

// Whether these cells would be one of the group's anchors, if they were a single cell.
pub fn follows(cells: Set<Cell>, holdings: Holdings, group: [Text], rules: Rules) -> Bool {
  claim if result {
    any cell in cells { is_nearby(cell, holdings, group, rules) }
  }

  Ties { stood_in, nearby } = ties_of(holdings, group, rules)
  cells.has_any(nearby) and (cells.has_all(nearby) or cells.has_any(stood_in))
}

// The cells that a group's members count as being in, and those of this server whose margin has
// one.
data Ties { stood_in: Set<Cell>, nearby: Set<Cell> }

pub spec fn is_nearby(cell: Cell, holdings: Holdings, group: [Text], rules: Rules) -> Bool {
  holdings.cells.has(cell) and any name in group { is_in_margin_of(cell, holdings, name, rules) }
}

fn ties_of(holdings: Holdings, group: [Text], rules: Rules) -> Ties {
  claim every cell in result.nearby { is_nearby(cell, holdings, group, rules) }

  var stood_in = Set<Cell>(), nearby = Set<Cell>()
  for name in group {
    invariant every cell in nearby {
      any member in group { is_in_margin_of(cell, holdings, member, rules) }
    }

    character = holdings.characters[name]
    here = rules.grid.cell_of(character.at)
    stood_in.add(if holdings.cells.has(here) { here } else { character.foothold else here })
    nearby.extend(rules.grid.cells_near(character.at, rules.margin))
  }

  nearby.retain(cell => holdings.cells.has(cell))
  Ties { stood_in, nearby }
}
