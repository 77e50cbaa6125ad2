// Who goes along with cells that a server gives away, whether to spread a crowd or to pay a debt.
import ./fights { is_one_fight }
import ./grid { Cell }
import ./holdings { Holdings }
import ./world { Rules }

spec fn is_in_margin_of(cell: Cell, holdings: Holdings, name: Text, rules: Rules) -> Bool {
  holdings.characters.get(name) is some(character)
    and rules.grid.is_near(cell, character.at, rules.margin)
}

// Whether the character, or someone in its fight, is in this cell or its margin.
pub spec fn may_follow(cell: Cell, holdings: Holdings, name: Text, rules: Rules) -> Bool {
  any other: Text {
    holdings.are_in_one_fight(name, other) and is_in_margin_of(cell, holdings, other, rules)
  }
}

spec fn is_nearby(cell: Cell, holdings: Holdings, group: [Text], rules: Rules) -> Bool {
  holdings.cells.has(cell) and any name in group { is_in_margin_of(cell, holdings, name, rules) }
}

// What ties a fight, or a lone character, to a server's cells.
data Ties {
  stood_in: Set<Cell>,  // The cells that its members count as being in.
  nearby: Set<Cell>,    // Those of this server's cells whose margin has a member.
}

// The group has to be in the margin of these cells. It then goes with them if a member counts as
// being in one, or if it's in the margin of no cell that stays.
fn Ties.go_with(self, cells: Set<Cell>) -> Bool {
  claim if result {
    any cell in cells { @nearby.has(cell) }
  }

  cells.has_any(@nearby) and (cells.has_any(@stood_in) or cells.has_all(@nearby))
}

// Returns the cells that might take the group along by themselves, in the order of its members. A
// wide margin has thousands, but one that no member is in only can if it's the only one nearby.
fn Ties.candidates(self) -> read Set<Cell> {
  if @nearby.size == 1 { @nearby } else { @stood_in }
}

// One who has stepped off this server's ground counts as being in the cell that it left. Otherwise
// a pacer could be left behind, stray after its cell, and crowd the new owner into giving it back.
fn ties_of(holdings: Holdings, group: [Text], rules: Rules) -> Ties {
  claim every cell in result.nearby { is_nearby(cell, holdings, group, rules) }

  var stood_in = Set<Cell>(), nearby = Set<Cell>()
  for name in group {
    invariant every cell in nearby {
      any member in group { is_in_margin_of(cell, holdings, member, rules) }
    }

    character = holdings.characters[name]
    here = rules.grid.cell_of(character.at)
    stood_in.add(if holdings.cells.has(here) { here } else { character.foothold else here })
    nearby.extend(rules.grid.cells_near(character.at, rules.margin))
  }

  nearby.retain(cell => holdings.cells.has(cell))
  Ties { stood_in, nearby }
}

// Returns who would go along with each cell alone. Cells that nobody would follow are left out,
// and the rest come in the order of the groups and their members.
pub fn by_cell(holdings: Holdings, groups: [List<Text>], rules: Rules) -> Map<Cell, Set<Text>> {
  proved require every group in groups { is_one_fight(holdings, group) }
  claim every _, names in result { holdings.keeps_fights_whole(names) }
  claim every cell, names in result {
    holdings.cells.has(cell) and every name in names { may_follow(cell, holdings, name, rules) }
  }

  // A crowded server may ask this in every tick, so one set does for each cell in turn.
  var followers = Map<Cell, Set<Text>>(), alone = Set<Cell>()
  for group in groups {
    ties = ties_of(holdings, group, rules)
    for cell in ties.candidates() {
      alone.clear()
      alone.add(cell)
      if ties.go_with(alone) { followers.get_or_insert(cell, Set()).extend(group) }
    }
  }

  followers
}

// Returns who goes along with these cells together, apart from those who are already `leaving`.
pub fn of_cells(
  cells: Set<Cell>,
  holdings: Holdings,
  groups: [List<Text>],
  leaving: Set<Text>,
  rules: Rules,
) -> Set<Text> {
  proved require every group in groups { is_one_fight(holdings, group) }
  claim holdings.keeps_fights_whole(result)
  claim every name in result {
    any cell in cells {
      holdings.cells.has(cell) and may_follow(cell, holdings, name, rules)
    }
  }

  var names = Set<Text>()
  for group in groups {
    if group.any(name => leaving.has(name)) { continue }
    if ties_of(holdings, group, rules).go_with(cells) { names.extend(group) }
  }

  names
}
