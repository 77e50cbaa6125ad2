// Fights among the characters that one server controls.
import ./causes { stands_to_fight }
import ./events { Event, adds_no_miss }
import ./holdings { Holdings }
import ./world { reach }

fn can_fight(holdings: Holdings, name: Str, foe_name: Str) -> Bool {
  attacker = holdings.characters[name]
  foe = holdings.characters.get(foe_name) else return false
  not attacker.has_fallen() and not foe.has_fallen() and attacker.at.distance(foe.at) <= reach
}

// Returns the position of the encounter that this character should start now, if there is one.
fn choose_encounter(holdings: Holdings, name: Str, now: Int) -> Size? {
  attacker = holdings.characters[name]
  if not attacker.is_free_to_attack() { return none }

  var best: Size? = none
  for index, encounter in attacker.encounters {
    if encounter.start > now { continue }
    if best is some(other) and attacker.encounters[other].rank() <= encounter.rank() { continue }
    if can_fight(holdings, name, encounter.attack.foe) { best = index }
  }

  best
}

fn start_attack(edit holdings: Holdings, name: Str, now: Int, edit events: List<Event>) {
  claim holdings.has_only_fought(old holdings) and adds_no_miss(events, old events)

  encounter = choose_encounter(holdings, name, now) else return
  foe = holdings.start_attack(name, encounter)
  events.push(:attacked(name, foe))
}

pub fn start_attacks(edit holdings: Holdings, names: [Text], now: Int, edit events: List<Event>) {
  claim holdings.has_only_fought(old holdings) and adds_no_miss(events, old events)

  for name in names { start_attack(edit holdings, name, now, edit events) }
}

// Fights one round of each attack, in the order of `names`.
pub fn fight_rounds(edit holdings: Holdings, names: [Text], edit events: List<Event>) {
  proved require every name, _ in holdings.characters { names.has(name) }
  claim holdings.has_only_fought(old holdings) and adds_no_miss(events, old events)
  claim holdings.spares_the_fallen()

  for name in names { fight_round(edit holdings, name, edit events) }

  stop_attacks_of_fallen(edit holdings, names, edit events)
}

// Fights a round if this character is attacking, and ends the attack once it can't go on.
fn fight_round(edit holdings: Holdings, name: Str, edit events: List<Event>) {
  claim holdings.has_only_fought(old holdings) and adds_no_miss(events, old events)

  foe = holdings.characters[name].attack?.foe else return
  if can_fight(holdings, name, foe) {
    rounds_left = holdings.trade_blows(name)
    if holdings.characters[foe].has_fallen() { events.push(:fell(foe)) }
    if holdings.characters[name].has_fallen() { events.push(:fell(name)) }
    if rounds_left > 0 and can_fight(holdings, name, foe) { return }
  }

  holdings.end_attack(name)
  events.push(:stopped_attacking(name, foe))
}

// Ends the attacks that a fall has cut short since their own rounds.
fn stop_attacks_of_fallen(edit holdings: Holdings, names: [Text], edit events: List<Event>) {
  proved require every name, _ in holdings.characters { names.has(name) }
  claim holdings.has_only_fought(old holdings) and adds_no_miss(events, old events)
  claim holdings.spares_the_fallen()

  for index, name in names {
    invariant every done: Text, foe: Text {
      if names[..index].has(done) and holdings.is_attacking(done, foe) {
        holdings.is_alive(done) and holdings.is_alive(foe)
      }
    }

    attack = holdings.characters[name].attack else continue
    if holdings.characters[name].has_fallen() or holdings.characters[attack.foe].has_fallen() {
      holdings.end_attack(name)
      events.push(:stopped_attacking(name, attack.foe))
    }
  }
}

// Returns the characters who can't follow their routes: the fallen, and those who stand to fight.
pub fn halted(holdings: Holdings) -> Set<Text> {
  claim every name, character in holdings.characters { character.health > 0 or result.has(name) }
  claim every name: Text {
    if stands_to_fight(holdings, name) { result.has(name) }
  }

  var names = Set<Text>()
  for name, character in holdings.characters {
    invariant every attacker, each in holdings.characters {
      if not _rest.has(attacker) and each.attack is some(attack) and not attack.is_running {
        names.has(attacker) and names.has(attack.foe)
      }
    }

    if character.has_fallen() { names.add(name) }
    if character.attack is some(attack) and not attack.is_running {
      names.add(name)
      names.add(attack.foe)
    }
  }

  names
}

// Whether the group has either all of each fight or none of it.
pub spec fn has_whole_fights(holdings: Holdings, group: [Text]) -> Bool {
  every name: Text, foe: Text {
    if holdings.is_attacking(name, foe) { group.has(name) == group.has(foe) }
  }
}

pub spec fn is_one_fight(holdings: Holdings, group: [Text]) -> Bool {
  has_whole_fights(holdings, group) and every name in group {
    every other in group { holdings.are_in_one_fight(name, other) }
  }
}

// Divides the characters into the groups that are handed over as one. Each group is a whole fight,
// or one character who isn't fighting.
//
// **The order shows in the output,** since planner.destination and crowds.redraw break ties by it.
// The groups come in the order of their first names, and `gather` orders each one's members.
pub fn groups(holdings: Holdings) -> List<List<Text>> {
  claim every group in result { is_one_fight(holdings, group) }
  claim every name, _ in holdings.characters {
    any group in result { group.has(name) }
  }

  claim result.sum(group => group.size) <= holdings.characters.size

  opponents = list_opponents(holdings)
  var found = List<List<Text>>(), grouped = Set<Text>()
  names = holdings.names()
  for index, first in names {
    invariant every name in names[..index] { grouped.has(name) }
    invariant every name in grouped {
      any group in found { group.has(name) }
    }

    invariant holdings.keeps_fights_whole(grouped)
    invariant every group in found { is_one_fight(holdings, group) }
    invariant every name in grouped { holdings.characters.has(name) }
    invariant found.sum(group => group.size) == grouped.size

    if not grouped.has(first) { found.push(gather(first, opponents, edit grouped)) }
  }

  proof pigeonhole(grouped.keys(), name => name, holdings.characters.keys())
  found
}

// For each fighter, those whom it's attacking or being attacked by. They're listed in the order in
// which the attackers came to this server, which is how its holdings keep them.
type Opponents = Map<Text, List<Text>>

spec fn are_listed(opponents: Opponents, name: Text, other: Text) -> Bool {
  opponents.get(name) is some(others) and others.has(other)
}

fn list_opponents(holdings: Holdings) -> Opponents {
  claim every name: Text, other: Text {
    are_listed(result, name, other)
      == (holdings.is_attacking(name, other) or holdings.is_attacking(other, name))
  }

  var opponents = Opponents()
  for name, character in holdings.characters {
    invariant every one: Text, other: Text {
      are_listed(opponents, one, other)
        == ((holdings.is_attacking(one, other) and not _rest.has(one))
          or (holdings.is_attacking(other, one) and not _rest.has(other)))
    }

    attack = character.attack else continue
    opponents.get_or_insert(name, []).push(attack.foe)
    opponents.get_or_insert(attack.foe, []).push(name)
  }

  opponents
}

spec fn is_closed(opponents: Opponents, party: Set<Text>) -> Bool {
  every name: Text, other: Text {
    if are_listed(opponents, name, other) { party.has(name) == party.has(other) }
  }
}

// Returns `first` and all who are joined to it, apart from those who are already in a group.
// It goes depth first, and takes each member's opponents from the last that's listed. Ties are
// broken by this order, so another way of searching would change some runs.
fn gather(first: Text, opponents: Opponents, edit grouped: Set<Text>) -> List<Text> {
  claim every name: Text {
    result.has(name) == (grouped.has(name) and not (old grouped).has(name))
  }

  claim every name in old grouped { grouped.has(name) }
  claim grouped.has(first)
  claim grouped.size == old grouped.size + result.size
  claim every name in result {
    name == first or any other: Text { are_listed(opponents, other, name) }
  }

  claim every name: Text, other: Text {
    if result.has(name) and are_listed(opponents, name, other) { grouped.has(other) }
  }

  claim every party: Set<Text> {
    if is_closed(opponents, party) {
      every name in result { party.has(name) == party.has(first) }
    }
  }

  var group = List<Text>(), pending: List<Text> = [first]
  while pending.pop() is some(name) {
    invariant every each: Text {
      group.has(each) == (grouped.has(each) and not (old grouped).has(each))
    }

    invariant every each in old grouped { grouped.has(each) }
    invariant grouped.has(first) or pending.has(first)
    invariant grouped.size == old grouped.size + group.size
    invariant every each: Text {
      if group.has(each) or pending.has(each) {
        each == first or any other: Text { are_listed(opponents, other, each) }
      }
    }

    invariant every each: Text, other: Text {
      if group.has(each) and are_listed(opponents, each, other) {
        grouped.has(other) or pending.has(other)
      }
    }

    invariant every party: Set<Text>, each: Text {
      if is_closed(opponents, party) and (group.has(each) or pending.has(each)) {
        party.has(each) == party.has(first)
      }
    }

    if not grouped.add(name) { continue }
    if opponents.get(name) is some(others) { pending.extend(others) }
    group.push(name)
  }

  group
}
