// Fights each tick's rounds again by the rules in NOTES.md, to account for every point of health.
import ./census { Census, are_within }
import ./character { Character, Encounter }
import ./events { Entry, Event }
import ./simulation { Simulation }

// The characters on one server, in the order of their names. No shadow is among them.
type Players = Map<Text, Character>

fn can_strike(players: Players, name: Str, foe: Str) -> Bool {
  players.has(foe)
    and players[name].health > 0
    and players[foe].health > 0
    and are_within(2, players[name].at, players[foe].at)
}

fn goes_before(one: Encounter, other: Encounter) -> Bool {
  if one.start != other.start { return one.start < other.start }
  if one.attack.foe != other.attack.foe { return one.attack.foe < other.attack.foe }
  if one.attack.rounds != other.attack.rounds { return one.attack.rounds < other.attack.rounds }
  other.attack.is_running and not one.attack.is_running
}

fn start_attacks(edit players: Players, now: Int, edit events: List<Event>) {
  for name in players.keys() {
    if players[name].attack is not none { continue }
    due = players[name].encounters.filter(encounter => {
      encounter.start <= now and can_strike(players, name, encounter.attack.foe)
    })

    first = due.first_where(one => not due.any(other => goes_before(other, one))) else continue
    index = players[name].encounters.find(first) else panic("it's one of them")
    attack = players[name].encounters.remove(index).attack
    events.push(:attacked(name, attack.foe))
    players[name].attack = attack
  }
}

fn fight_rounds(edit players: Players, edit events: List<Event>) {
  for name in players.keys() {
    var attack = copy (players[name].attack else continue)
    if can_strike(players, name, attack.foe) {
      attack.rounds -= 1
      for fighter in [attack.foe, name] {
        players[fighter].health -= 1
        if players[fighter].health == 0 { events.push(:fell(fighter)) }
      }
    }

    goes_on = attack.rounds > 0 and can_strike(players, name, attack.foe)
    if not goes_on { events.push(:stopped_attacking(name, attack.foe)) }
    players[name].attack = if goes_on { attack } else { none }
  }
}

fn stop_for_falls(edit players: Players, edit events: List<Event>) {
  fallen = players.filter((_, character) => character.health == 0).keys()
  for name, edit character in players {
    foe = copy (character.attack?.foe else continue)
    if not fallen.has(name) and not fallen.has(foe) { continue }
    events.push(:stopped_attacking(name, foe))
    character.attack = none
  }
}

// Health is lost only in a round between two characters on one running server, and no round is
// skipped. The log tells of exactly those fights.
pub fn check_fights(simulation: Simulation, before: Census, log: [Entry], after: Census) {
  var expected = copy before.characters
  for server in simulation.world.servers() {
    var events = List<Event>()
    if not simulation.is_down(server) {
      var players = before.players(server, log)
      start_attacks(edit players, simulation.now, edit events)
      fight_rounds(edit players, edit events)
      stop_for_falls(edit players, edit events)
      for name, character in players { expected[name] = character }
    }

    logged = log.filter(entry => entry.server == server).map(entry => entry.event)
    expect logged.filter(event => event is :attacked(_, _) | :stopped_attacking(_, _) | :fell(_))
      == events
  }

  for name, character in after.characters {
    expect character.health == expected[name].health
    expect character.attack == expected[name].attack
    expect character.encounters == expected[name].encounters
  }
}

// Nobody is handed over for a fight that is only an effect of lag. Someone in the parcel has really
// been in reach of an opponent, on the tile where it still stands. `history` is by tick.
pub fn check_meetings(history: [Census], log: [Entry]) {
  for entry in log {
    :gave(cargo, _, :meeting) = entry.event else continue
    expect cargo.travelers.any(traveler => has_met_here(history, traveler.name, entry.tick))
  }
}

fn has_met_here(history: [Census], name: Str, now: Int) -> Bool {
  at = history[now].characters[name].at
  for past in reverse history {
    character = past.characters[name]
    if character.at != at { return false }
    for other_name, other in past.characters {
      is_due = is_after(character, other_name, now) or is_after(other, name, now)
      is_elsewhere = past.places[other_name] != past.places[name]
      if is_due and is_elsewhere and are_within(2, at, other.at) { return true }
    }
  }

  false
}

fn is_after(character: Character, foe: Str, now: Int) -> Bool {
  character.encounters.any(encounter => encounter.start <= now and encounter.attack.foe == foe)
}
