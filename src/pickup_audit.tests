// Checks each tick's takes against where the items really lie, and against what each server has
// heard of them.
import ./census { Census, cells_within, lying_in }
import ./character { Character }
import ./events { Entry }
import ./grid { Cell, Tile }
import ./items { Pile }
import ./knowledge { Knowledge }
import ./simulation { Simulation }
import ./world { Rules, ServerId }

// What a server had to go by in its turn.
data Outlook { server: ServerId, cells: Set<Cell>, rules: Rules, knowledge: read Knowledge }

fn Outlook.owns(self, tile: Tile) -> Bool { @cells.has(@rules.grid.cell_of(tile)) }

// Whether a take from this pile needs no other server.
fn Outlook.can_settle(self, pile: Pile) -> Bool {
  is_in_margin = cells_within(@rules.margin, pile.at, @rules.grid).any(cell => @cells.has(cell))
  @owns(pile.at) or (is_in_margin and @knowledge.has_heard_is_missing(@server, pile, @rules.grid))
}

// Returns the server's cells at the start of its turn.
fn cells_in_turn(server: ServerId, log: [Entry], after: Census) -> Set<Cell> {
  var cells = Set.of(after.cells.filter((_, place) => place == :on(server)).keys())
  for entry in log {
    if entry.server == server and entry.event is :gave(cargo, _, _) { cells.extend(cargo.cells) }
  }

  cells
}

fn next_take(character: Character) -> Pile? {
  :pick_up(name) = try character.route.steps.get(character.route.next) else return none
  if character.health > 0 { Pile { name, at: character.at } } else { none }
}

fn stands_to_fight(found: Census, name: Str) -> Bool {
  found.characters.any((attacker, character) => {
    character.attack is some(attack)
      and not attack.is_running
      and (attacker == name or attack.foe == name)
  })
}

pub fn check_takes(
  simulation: Simulation,
  knowledge: Knowledge,
  before: Census,
  log: [Entry],
  after: Census,
) {
  var lying = lying_in(simulation.now, before.untaken)
  for server in simulation.world.servers() {
    cells = cells_in_turn(server, log, after)
    outlook = Outlook { server, cells, rules: simulation.world.rules, knowledge }
    for entry in log.filter(entry => entry.server == server) {
      match entry.event {
        :picked_up(name, wanted) => {
          pile = Pile { name: wanted, at: before.characters[name].at }
          expect outlook.owns(pile.at)
          lying.remove(lying.find(pile) else panic("{name} picked up what wasn't there"))
        }
        :found_nothing(name, wanted) => {
          pile = Pile { name: wanted, at: before.characters[name].at }
          expect next_take(before.characters[name]) == pile
          expect not lying.has(pile) and outlook.can_settle(pile)
        }
        :gave(cargo, _, :pickup) => expect cargo.travelers.any(traveler => {
          next_take(after.characters[traveler.name]) is some(pile)
            and not stands_to_fight(after, traveler.name)
            and not outlook.can_settle(pile)
        })
        else => {}
      }
    }
  }

  // Only pickups have taken anything off the ground, and all that's still to appear is untouched.
  expect tally(lying) == tally(lying_in(simulation.now, after.untaken))
  expect tally(after.untaken.filter(item => item.from > simulation.now))
    == tally(simulation.world.items.filter(item => item.from > simulation.now))
}

fn tally<T: Key + Copy + Owned>(items: [T]) -> Map<T, Int> {
  var counts = Map<T, Int>()
  for item in items { counts.increment(item) }
  counts
}

// Each packet of this tick tells of just the items that lie in its sender's cells, now and on
// either side of each tick at which one is still to appear.
pub fn check_news_of_items(simulation: Simulation, after: Census) {
  (grid, now) = (simulation.world.rules.grid, simulation.now)
  var facts = List<(Pile, Int, Bool)>()
  for item in simulation.world.items {
    pile = Pile { name: item.name, at: item.at }
    ticks: List<Int> = if item.from > now { [now, item.from - 1, item.from] } else { [now] }
    for tick in ticks {
      facts.push((pile, tick, lying_in(tick, after.untaken).has(pile)))
    }
  }

  for flight in simulation.cluster.flights {
    if flight.packet.news.tick != simulation.now { continue }
    told = flight.packet.news.piles else panic("a packet has no news of items")
    for (pile, tick, is_there) in facts {
      is_owned = after.cells[grid.cell_of(pile.at)] == :on(flight.packet.from)
      expect told.shows(pile, tick) == (is_owned and is_there)
    }
  }
}
