// Fights among the characters that one server controls.
import ./events { Event }
import ./holdings { Holdings }
import ./world { reach }

fn can_fight(holdings: Holdings, name: Str, foe_name: Str) -> Bool {
  attacker = holdings.characters[name]
  foe = holdings.characters.get(foe_name) else return false
  not attacker.has_fallen() and not foe.has_fallen() and attacker.at.distance(foe.at) <= reach
}

pub fn start_attack(edit holdings: Holdings, name: Str, now: Int, edit events: List<Event>) {
  claim holdings.has_same_assets(old holdings)

  quarry = holdings.characters[name].quarry(now)
  foe = quarry.first_where(foe => can_fight(holdings, name, foe)) else return
  holdings.start_attack(name, foe, now)
  events.push(:attacked(name, foe))
}

// Fights a round if this character is attacking, and ends the attack once it can't go on.
pub fn fight_round(edit holdings: Holdings, name: Str, edit events: List<Event>) {
  claim holdings.has_same_assets(old holdings)

  attack = holdings.characters[name].attack else return
  if can_fight(holdings, name, attack.foe) {
    holdings.trade_blows(name)
    if holdings.characters[attack.foe].has_fallen() { events.push(:fell(attack.foe)) }
    if holdings.characters[name].has_fallen() { events.push(:fell(name)) }
  }

  if attack.rounds == 1 or not can_fight(holdings, name, attack.foe) {
    holdings.end_attack(name)
    events.push(:stopped_attacking(name, attack.foe))
  }
}

// Returns the characters who can't follow their routes: the fallen, and those who stand to fight.
pub fn halted(holdings: Holdings) -> Set<Text> {
  var names = Set<Text>()
  for name, character in holdings.characters {
    if character.has_fallen() { names.add(name) }
    if character.attack is some(attack) and not attack.is_running {
      names.add(name)
      names.add(attack.foe)
    }
  }

  names
}

// Divides the characters into the groups that are handed over as one. Each group is a whole fight,
// or one character who isn't fighting.
pub fn groups(holdings: Holdings) -> List<List<Text>> {
  var opponents = Map<Text, List<Text>>()
  for name, character in holdings.characters {
    attack = character.attack else continue
    opponents.get_or_insert(name, []).push(attack.foe)
    opponents.get_or_insert(attack.foe, []).push(name)
  }

  var found = List<List<Text>>(), grouped = Set<Text>()
  for first in holdings.names() {
    var group = List<Text>(), pending: List<Text> = [first]
    while pending.pop() is some(name) {
      if not grouped.add(name) { continue }
      if opponents.get(name) is some(others) { pending.extend(others) }
      group.push(name)
    }

    if not group.is_empty() { found.push(group) }
  }

  found
}
