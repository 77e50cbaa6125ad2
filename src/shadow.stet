// A server's read-only picture of a character that another server controls.
import ./character { Character }
import ./grid { Count, Tile }

// A shadow has no inventory and no method that changes it. It's only ever replaced by a newer one.
pub type Shadow {
  pub readonly name: Text,
  pub readonly at: Tile,
  pub readonly health: Count,
  pub readonly quarry: List<Text> = [],  // Whom the character would attack if they were in reach.
}

// No peer reads this before the next tick, so the quarry is that tick's.
pub fn Shadow.of(name: Str, character: Character, now: Int) -> Shadow {
  Shadow { name, at: character.at, health: character.health, quarry: character.quarry(now + 1) }
}
