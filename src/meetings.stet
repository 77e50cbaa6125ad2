// Fights across a border. Nobody can strike a shadow, so the two sides first meet on one server.
//
// Both servers notice the meeting, since a shadow says whom it's after, and both hold their
// character still. The one that is later in the alphabet then hands its side over. If the attacker
// always moved, two who attack each other would swap servers forever.
import ./causes { faces_shadow_from, is_facing }
import ./holdings { Holdings }
import ./peers { Sighting }
import ./shadow { Shadow }
import ./view { View }
import ./world { ServerId, reach }

// Whether the character faces some peer's shadow, and the host is this server or such a peer.
pub spec fn is_meeting(holdings: Holdings, name: Text, host: ServerId, view: View) -> Bool {
  holdings.characters.get(name) is some(character) and any peer: ServerId {
    (host == peer or host == view.me)
      and faces_shadow_from(peer, name, character, view.peers, view.now)
  }
}

// One of this server's characters, and a shadow in its reach, with an attack due between them.
data Standoff { name: Text, sighting: Sighting }

spec fn is_standoff(holdings: Holdings, standoff: Standoff, view: View) -> Bool {
  view.peers.has_reported(standoff.sighting)
    and holdings.characters.get(standoff.name) is some(character)
    and is_facing(standoff.name, character, standoff.sighting.shadow, view.now)
}

// Returns the characters who should stand still, since they seem to be about to fight a shadow.
pub fn waiting(holdings: Holdings, view: View) -> Set<Text> {
  Set.of(standoffs(holdings, view).map(standoff => standoff.name))
}

// Returns the characters who have really been in reach of an opponent, each with the server to meet
// on. One who has moved since the shadow was sent may only be where its opponent used to be.
pub fn hosts(holdings: Holdings, view: View) -> Map<Text, ServerId> {
  claim every name, host in result { is_meeting(holdings, name, host, view) }

  var meetings = Map<Text, ServerId>()
  for Standoff { name, sighting } in standoffs(holdings, view) {
    if holdings.characters[name].moved_at > sighting.tick { continue }
    edit host = meetings.get_or_insert(name, view.me)

    // The other server has to see our character too. Otherwise it wouldn't wait for the meeting,
    // and might send its own character here while ours is on the way there.
    if view.peers.heard[sighting.server].news.seen.has(name) { host = min(host, sighting.server) }
  }

  meetings
}

fn standoffs(holdings: Holdings, view: View) -> List<Standoff> {
  claim every standoff in result { is_standoff(holdings, standoff, view) }

  sightings = view.peers.sightings()
  var found = List<Standoff>()
  for name, character in holdings.characters {
    for foe in character.quarry(view.now) {
      sighting = sightings.get(foe) else continue
      if can_meet(holdings, name, sighting.shadow) { found.push(Standoff { name, sighting }) }
    }
  }

  for _, sighting in sightings {
    for name in sighting.shadow.quarry {
      if can_meet(holdings, name, sighting.shadow) { found.push(Standoff { name, sighting }) }
    }
  }

  found
}

fn can_meet(holdings: Holdings, name: Str, shadow: Shadow) -> Bool {
  character = holdings.characters.get(name) else return false

  // A character who has just arrived may still have a shadow in older news.
  not holdings.characters.has(shadow.name)
    and not character.has_fallen()
    and shadow.health > 0
    and character.at.distance(shadow.at) <= reach
}
