// Who may leave a server in its turn, and who has to. These compare the ledger before and after the
// turn, so they don't depend on the plan, or on the reason that the log gives. None of this runs.
import ./causes {
  faces_shadow_from, is_due_back, is_due_to_cross, is_on_ground_of, is_past_margin, stands_to_fight,
  wants_foreign_item,
}
import ./grid { Cell }
import ./holdings { Holdings }
import ./ledger { Ledger }
import ./peers { Peers }
import ./world { Rules, ServerId }

// A server's ledger before and after its turn, and what it knew in that turn.
pub spec data Turn { before: Ledger, after: Ledger, peers: Peers, rules: Rules, now: Int }

// Whether these are some of the characters here, with no fight split. A character who isn't
// fighting is a party by itself, and so is each fight.
pub spec fn is_party(holdings: Holdings, party: Set<Text>) -> Bool {
  holdings.keeps_fights_whole(party) and every name in party { holdings.characters.has(name) }
}

pub spec fn Turn.is_crowded(self) -> Bool { @before.holdings.characters.size > @rules.crowd }

pub spec fn Turn.gave_away(self, cell: Cell) -> Bool {
  @before.holdings.cells.has(cell) and not @after.holdings.cells.has(cell)
}

// Whether a character in the parcel for `to` has a pickup, a fight or a cell to leave for.
pub spec fn Turn.has_errand(self, to: ServerId, parcel: Holdings, name: Text) -> Bool {
  parcel.characters.get(name) is some(character)
    and ((wants_foreign_item(@before.holdings, character, @peers, @rules, @now)
        and not stands_to_fight(parcel, name))
      or faces_shadow_from(to, name, character, @peers, @now)
      or any cell: Cell {
        @gave_away(cell) and @rules.grid.is_near(cell, character.at, @rules.margin)
      })
}

// Whoever left was past the margin, unless someone in its own fight had an errand.
pub spec fn Turn.keeps_pacers(self) -> Bool {
  every to: ServerId, name: Text, party: Set<Text> {
    if @after.has_packed(@before, to, :character(name))
        and @after.link(to).parcel is some(parcel)
        and is_party(parcel, party)
        and party.has(name) {
      is_past_margin(@before.holdings, parcel.characters[name].at, @rules)
        or any member in party { @has_errand(to, parcel, member) }
    }
  }
}

// A cell only leaves a server that's crowded, or for the server that it's due back to.
pub spec fn Turn.keeps_cells(self) -> Bool {
  every cell: Cell {
    if @gave_away(cell) {
      @is_crowded() or any to: ServerId {
        is_due_back(@before.holdings, cell, to, @peers)
          and @after.has_packed(@before, to, :cell(cell))
      }
    }
  }
}

// Each cell that's due back is sent, unless an earlier parcel is in its way.
pub spec fn Turn.gives_back(self) -> Bool {
  every cell: Cell, to: ServerId {
    if @before.holdings.cells.has(cell)
        and is_due_back(@before.holdings, cell, to, @peers)
        and @before.link(to).parcel is none {
      @after.has_packed(@before, to, :cell(cell))
    }
  }
}

// Whether a character who has stayed is due to cross, with no earlier parcel in its way.
pub spec fn Turn.could_have_crossed(self, name: Text) -> Bool {
  @after.holdings.characters.get(name) is some(character)
    and is_due_to_cross(@before.holdings, name, character, @peers, @rules, @now)
    and every peer: ServerId {
      if is_on_ground_of(peer, character.at, @peers, @rules.grid) {
        @before.link(peer).parcel is none
      }
    }
}

// Whoever stayed couldn't have crossed, or is in a fight with someone who couldn't.
pub spec fn Turn.sends_strays(self) -> Bool {
  every name: Text, party: Set<Text> {
    if is_party(@after.holdings, party) and party.has(name) {
      any member in party { not @could_have_crossed(member) }
    }
  }
}
