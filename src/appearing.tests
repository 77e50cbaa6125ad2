// Checks what's printed for random worlds whose items appear, with every kind of fault.
import random
import ./census { Census, census }
import ./grid { Tile }
import ./helpers { check_same_output, rough }
import ./network { Conditions }
import ./picture
import ./random_worlds { Extras, any_simulation }
import ./simulation { Simulation }
import ./world { Item, World }

const extras = Extras {
  has_faults: true,
  has_patrols: true,
  has_takeovers: true,
  has_late_items: true,
}

fn any_world(seed: Int) -> World { any_simulation(seed, Conditions {}, extras).world }

test "before an item's tick, the log and the maps are what they'd be without its line" {
  set_time_limit(120s)
  (seed, conditions) = (each(0..100), each(Conditions {}, rough))
  world = any_world(seed)
  var rng = random.new(seed), without = copy world
  item = rng.choice(world.items.filter(item => item.from > 0)) else panic("some items appear")
  without.items.remove(world.items.find(item) else panic("it's one of them"))

  var one = Simulation.new(world, conditions, seed)
  var other = Simulation.new(without, conditions, seed)
  expect picture.draw(one) == picture.draw(other)
  check_same_output(edit one, edit other, item.from - 1)
}

test "an item from tick 1 is like any other, after the map of tick 0" {
  set_time_limit(120s)
  (seed, conditions) = (each(0..20), each(Conditions {}, rough))
  var plain = any_world(seed), late = any_world(seed)
  for edit item in plain.items { item.from = 0 }
  for edit item in late.items { item.from = 1 }
  var one = Simulation.new(plain, conditions, seed), other = Simulation.new(late, conditions, seed)
  check_same_output(edit one, edit other, 60)
}

// Reads the tiles that have a `*` back from the picture.
fn starred_tiles(simulation: Simulation) -> Set<Tile> {
  grid = simulation.world.rules.grid
  var tiles = Set<Tile>()
  for y, row in picture.draw(simulation).lines().filter(line => line.starts_with("|")) {
    for x in 0..grid.width {
      if row[1 + x + x / grid.cell_width] == '*' { tiles.add(Tile { x, y }) }
    }
  }

  tiles
}

// This goes by the world's lines and the log, and not by any server's items.
test "each map shows just the items whose tick has come, less those that were picked up" {
  set_time_limit(120s)
  seed = each(0..40)
  var simulation = Simulation.new(any_world(seed), each(Conditions {}, rough), seed)
  var lying = simulation.world.items.filter(item => item.from == 0)
  for _ in 0..60 {
    log = simulation.tick()
    found = census(simulation)
    lying.append(simulation.world.items.filter(item => item.from == simulation.now))
    for entry in log {
      :picked_up(name, wanted) = entry.event else continue
      at = found.characters[name].1.at
      index = lying.find_where(item => item.name == wanted and item.at == at)
      lying.remove(index else panic("{name} picked up what wasn't there"))
    }

    // A character hides what's under it.
    covered = Set.of(found.characters.map((_, (_, character)) => character.at))
    expect starred_tiles(simulation) == Set.of(lying.map(item => item.at)).difference(covered)
  }
}

fn whereabouts(item: Item, simulation: Simulation, found: Census) -> Str {
  match found.cells[simulation.world.rules.grid.cell_of(item.at)] {
    :on(id) => if simulation.is_down(id) { "down" } else { "running" }
    :between(_, _) => "in transit"
  }
}

// Otherwise a change to the generator could leave these tests and the audit with nothing to look
// at.
test "in these worlds items appear wherever a cell can be, and are both missed and picked up" {
  set_time_limit(120s)
  var counts = Map<Text, Int>()
  for seed in 0..40 {
    var simulation = Simulation.new(any_world(seed), rough, seed)
    for _ in 0..50 {
      for entry in simulation.tick() {
        if entry.event is :picked_up(_, "herb") { counts.increment("picked up") }
        if entry.event is :found_nothing(_, "herb") { counts.increment("missed") }
      }

      found = census(simulation)
      for item in found.untaken.filter(item => item.from == simulation.now) {
        counts.increment(whereabouts(item, simulation, found))
      }
    }
  }

  expect counts.size == 5 and counts.all((_, count) => count >= 10)
}
