// Fights across a border. Nobody can strike a shadow, so the two sides first meet on one server.
//
// Both servers notice the meeting, since a shadow says whom it's after, and both hold their
// character still. The one that is later in the alphabet then hands its side over. If the attacker
// always moved, two who attack each other would swap servers forever.
import ./causes { faces_shadow_from }
import ./character { Character }
import ./holdings { Holdings }
import ./peers { Sighting }
import ./view { View }
import ./world { ServerId, reach }

// Whether the character faces some peer's shadow, and the host is this server or such a peer.
pub spec fn is_meeting(holdings: Holdings, name: Text, host: ServerId, view: View) -> Bool {
  holdings.characters.get(name) is some(character) and any peer: ServerId {
    (host == peer or host == view.me)
      and faces_shadow_from(peer, name, character, view.peers, view.now)
  }
}

// Returns the characters who are about to fight a shadow, each with the server to meet on.
pub fn find(holdings: Holdings, view: View) -> Map<Text, ServerId> {
  claim every name, host in result { is_meeting(holdings, name, host, view) }

  sightings = view.peers.sightings()
  var meetings = Map<Text, ServerId>()
  for name, character in holdings.characters {
    for foe in character.quarry(view.now) {
      consider(edit meetings, holdings, name, sightings.get(foe) else continue, view)
    }
  }

  for _, sighting in sightings {
    for name in sighting.shadow.quarry { consider(edit meetings, holdings, name, sighting, view) }
  }

  meetings
}

fn consider(
  edit meetings: Map<Text, ServerId>,
  holdings: Holdings,
  name: Str,
  sighting: Sighting,
  view: View,
) {
  proved require view.peers.has_reported(sighting)
  proved require sighting.shadow.quarry.has(name)
    or (holdings.characters.get(name) is some(character)
      and character.is_due_to_attack(sighting.shadow.name, view.now))
  proved require every each, host in meetings { is_meeting(holdings, each, host, view) }
  claim every each, host in meetings { is_meeting(holdings, each, host, view) }

  character = holdings.characters.get(name) else return

  // A character who has just arrived may still have a shadow in older news.
  if holdings.characters.has(sighting.shadow.name) { return }
  if not can_meet(character, sighting) { return }

  edit host = meetings.get_or_insert(name, view.me)
  host = min(host, sighting.server)
}

fn can_meet(character: Character, sighting: Sighting) -> Bool {
  not character.has_fallen()
    and sighting.shadow.health > 0
    and character.at.distance(sighting.shadow.at) <= reach
}
