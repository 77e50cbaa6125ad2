// Works out each tick's takeovers, and what's given back, by the rules in NOTES.md, and compares
// them with the log.
import ./census { Census, cells_within }
import ./events { Cargo, Entry, Event }
import ./grid { Cell }
import ./knowledge { Knowledge }
import ./simulation { Simulation }
import ./world { Rules, ServerId }

// For each cell that's owed, to whom, and the tick in which it was last taken over.
pub type Owed { cells: Map<Cell, (ServerId, Int)> = Map() }

pub fn Owed.new() -> Owed { Owed {} }

fn Owed.arrive(edit self, cargo: Cargo, server: ServerId) {
  @cells.retain((cell, (creditor, _)) => creditor != server or not cargo.cells.has(cell))
}

pub fn Owed.check_tick(
  edit self,
  simulation: Simulation,
  knowledge: Knowledge,
  take replayed: Census,
  log: [Entry],
) {
  for entry in log {
    :took(cargo, from) = entry.event else continue
    replayed.move(cargo, :between(from, entry.server), :on(entry.server))
    @arrive(cargo, entry.server)
  }

  for server in simulation.world.servers() {
    turn = log
      .filter(entry => entry.server == server)
      .map(entry => entry.event)
      .filter(event => event is not :crashed | :restarted | :took(_, _))

    // A turn begins with the takeovers that are due, and has no others.
    expected = @take_over(simulation, knowledge, edit replayed, server)
    expect turn.first_items(expected.size) == expected
    expect turn.count(event => event is :took_over(_, _)) == expected.size

    @check_giving_back(simulation, knowledge, replayed, server, turn)
    for event in turn {
      if event is :picked_up(name, item) { replayed.characters[name].inventory.push(item) }
      if event is :gave(cargo, to, _) { replayed.move(cargo, :on(server), :between(server, to)) }
    }
  }
}

fn Owed.take_over(
  edit self,
  simulation: Simulation,
  knowledge: Knowledge,
  edit replayed: Census,
  server: ServerId,
) -> List<Event> {
  var events = List<Event>()
  for peer in knowledge.open_disks(simulation, server) {
    for cell, place in replayed.cells {
      if place == :on(peer) and not @cells.has(cell) { @cells[cell] = (peer, simulation.now) }
    }

    cargo = replayed.seize(server, peer)
    for cell in cargo.cells {
      if edit @cells.get(cell) is some(debt) { debt.1 = simulation.now }
    }

    @arrive(cargo, server)
    if cargo.cells.size + cargo.travelers.size > 0 { events.push(:took_over(cargo, peer)) }
  }

  events
}

// `start` is where everything is once this server's takeovers are done.
fn Owed.check_giving_back(
  self,
  simulation: Simulation,
  knowledge: Knowledge,
  start: Census,
  server: ServerId,
  turn: [Event],
) {
  (now, servers) = (simulation.now, simulation.world.servers())
  owned = Set.of(start.cells.filter((_, place) => place == :on(server)).keys())
  expected = servers.filter_map(peer => {
    news = try knowledge.latest_news(peer, server)
    due = owned.filter(
      cell => @cells.get(cell) is some((to, taken)) and to == peer and taken < news
    )
    if due.is_empty() or knowledge.awaited_receipt(server, peer, now) { none } else { (peer, due) }
  })

  gifts =
    turn.filter_map(event => if event is :gave(cargo, to, :back) { (to, cargo) } else { none })
  expect gifts.map(((to, cargo)) => (to, Set.of(cargo.cells))) == expected
  if gifts.is_empty() { return }
  expect not turn.any(event => event is :gave(_, _, :crowd))

  var left = Set.of(start.places.filter((_, place) => place == :on(server)).keys())
  for event in turn {
    :gave(cargo, _, reason) = event else continue
    names = Set.of(cargo.travelers.map(traveler => traveler.name))
    if reason is :back {
      tied = left.filter(name => {
        is_tied(knowledge.history[now], name, Set.of(cargo.cells), owned, simulation.world.rules)
      })

      // Someone who's waiting to cross to another server doesn't go with a cell.
      expect tied.has_all(names)
      expect names == tied or servers.any(peer => knowledge.awaited_receipt(server, peer, now))
    }

    left.remove_all(names)
  }
}

fn fight_of(found: Census, name: Text) -> Set<Text> {
  var members = Set.of([name])
  for _ in 0..found.characters.size {
    for attacker, character in found.characters {
      foe = character.attack?.foe else continue
      if members.has(attacker) or members.has(foe) { members.extend([attacker, foe]) }
    }
  }

  members
}

// Whether the character's fight goes along with the cells that are `given`, out of those `owned`.
fn is_tied(found: Census, name: Text, given: Set<Cell>, owned: Set<Cell>, rules: Rules) -> Bool {
  members = fight_of(found, name).map(member => found.characters[member])
  nearby = members
    .flat_map(member => cells_within(rules.margin, member.at, rules.grid))
    .filter(cell => owned.has(cell))
  has_stood_in = members.any(member => {
    here = rules.grid.cell_of(member.at)
    given.has(here) or (not owned.has(here) and member.foothold is some(last) and given.has(last))
  })

  count = nearby.count(cell => given.has(cell))
  count > 0 and (has_stood_in or count == nearby.size)
}
