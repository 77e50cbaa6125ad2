// Checks what's printed when items appear: in random worlds with every kind of fault, and then in
// small ones whose whole output is given.
import random
import server/scenarios
import ./census { Census, census }
import ./grid { Tile }
import ./helpers { check_same_output, rough }
import ./items { Item }
import ./main { check_run }
import ./network { Conditions }
import ./picture
import ./random_worlds { all_extras, any_simulation }
import ./simulation { Simulation }
import ./world { World }

fn any_world(seed: Int) -> World { any_simulation(seed, Conditions {}, all_extras).world }

test "before an item's tick, the log and the maps are what they'd be without its line" {
  set_time_limit(120s)
  (seed, conditions) = (each(0..100), each(Conditions {}, rough))
  world = any_world(seed)
  var rng = random.new(seed), without = copy world
  item = rng.choice(world.items.filter(item => item.from > 0)) else panic("some items appear")
  without.items.remove(world.items.find(item) else panic("it's one of them"))

  var one = Simulation.new(world, conditions, seed)
  var other = Simulation.new(without, conditions, seed)
  expect picture.draw(one) == picture.draw(other)
  check_same_output(edit one, edit other, item.from - 1)
}

test "an item from tick 1 is like any other, after the map of tick 0" {
  set_time_limit(120s)
  (seed, conditions) = (each(0..20), each(Conditions {}, rough))
  var plain = any_world(seed), late = any_world(seed)
  for edit item in plain.items { item.from = 0 }
  for edit item in late.items { item.from = 1 }
  var one = Simulation.new(plain, conditions, seed), other = Simulation.new(late, conditions, seed)
  check_same_output(edit one, edit other, 60)
}

// Reads the tiles that have a `*` back from the picture.
fn starred_tiles(simulation: Simulation) -> Set<Tile> {
  grid = simulation.world.rules.grid
  var tiles = Set<Tile>()
  for y, row in picture.draw(simulation).lines().filter(line => line.starts_with("|")) {
    for x in 0..grid.width {
      if row[1 + x + x / grid.cell_width] == '*' { tiles.add(Tile { x, y }) }
    }
  }

  tiles
}

// This goes by the world's lines and the log, and not by any server's items.
test "each map shows just the items whose tick has come, less those that were picked up" {
  set_time_limit(120s)
  seed = each(0..40)
  var simulation = Simulation.new(any_world(seed), each(Conditions {}, rough), seed)
  var lying = simulation.world.items.filter(item => item.from == 0)
  for _ in 0..60 {
    log = simulation.tick()
    found = census(simulation)
    lying.append(simulation.world.items.filter(item => item.from == simulation.now))
    for entry in log {
      :picked_up(name, wanted) = entry.event else continue
      at = found.characters[name].at
      index = lying.find_where(item => item.name == wanted and item.at == at)
      lying.remove(index else panic("{name} picked up what wasn't there"))
    }

    // A character hides what's under it.
    covered = Set.of(found.characters.map((_, character) => character.at))
    expect starred_tiles(simulation) == Set.of(lying.map(item => item.at)).difference(covered)
  }
}

fn whereabouts(item: Item, simulation: Simulation, found: Census) -> Str {
  match found.cells[simulation.world.rules.grid.cell_of(item.at)] {
    :on(id) => if simulation.is_down(id) { "down" } else { "running" }
    :between(_, _) => "in transit"
  }
}

// Otherwise a change to the generator could leave these tests and the audit with nothing to look
// at.
test "in random worlds, items appear wherever a cell can be, and are both missed and picked up" {
  set_time_limit(120s)
  var counts = Map<Text, Int>()
  for seed in 0..40 {
    var simulation = Simulation.new(any_world(seed), rough, seed)
    for _ in 0..50 {
      for entry in simulation.tick() {
        if entry.event is :picked_up(_, "herb") { counts.increment("picked up") }
        if entry.event is :found_nothing(_, "herb") { counts.increment("missed") }
      }

      found = census(simulation)
      for item in found.untaken.filter(item => item.from == simulation.now) {
        counts.increment(whereabouts(item, simulation, found))
      }
    }
  }

  expect counts.size == 5 and counts.all((_, count) => count >= 10)
}

test "a take that comes too early finds nothing, and the route goes on" with scenarios {
  world = """
    terrain ............
    terrain ............
    cell 6 by 2
    owners AB
    item herb at 2,0 from 4
    character ann at 1,0
    route ann 2,0 take herb take herb take herb take herb 0,1
    """

  stdout = """
       2 A  ann finds no herb
       3 A  ann finds no herb
       4 A  ann picks up herb
       5 A  ann finds no herb

    Tick 7
    +A-----+B-----+
    |......|......|
    |a.....|......|
    +------+------+
    Server A: 1 cell
      ann [herb] at 0,1, health 20
    Server B: 1 cell

    """

  check_run(world, 7, stdout)
}

test "the map shows an item from its tick on, even on a downed server's disk" with scenarios {
  world = """
    terrain ............
    terrain ............
    cell 6 by 2
    owners AB
    item gem at 9,1 from 4
    item ore at 2,1 from 3
    item ring at 0,0 from 1000000000
    crash B at 2 for 9
    """

  stdout = """

    Tick 0
    +A-----+B-----+
    |......|......|
    |......|......|
    +------+------+
    Server A: 1 cell
    Server B: 1 cell

       2 B  crashes

    Tick 3
    +A-----+B-----+
    |......|......|
    |..*...|......|
    +------+------+
    Server A: 1 cell
    Server B (down): 1 cell


    Tick 4
    +A-----+B-----+
    |......|......|
    |..*...|...*..|
    +------+------+
    Server A: 1 cell
    Server B (down): 1 cell

    """

  check_run(world, 4, stdout, options: "--map-every 3")
}

test "items of one name share a tile, whatever their ticks" with scenarios {
  world = """
    terrain ............
    terrain ............
    cell 6 by 2
    owners AB
    item herb at 2,0 from 6
    item herb at 2,0
    item herb at 2,0 from 6
    character ann at 2,0
    character bob at 2,0
    route ann take herb wait 4 take herb
    route bob take herb wait 4 take herb take herb
    """

  stdout = """
       1 A  ann picks up herb
       1 A  bob finds no herb
       6 A  ann picks up herb
       6 A  bob picks up herb
       7 A  bob finds no herb

    Tick 8
    +A-----+B-----+
    |..2...|......|
    |......|......|
    +------+------+
    Server A: 1 cell
      ann [herb herb] at 2,0, health 20
      bob [herb] at 2,0, health 20
    Server B: 1 cell
      shadow of ann from A at 2,0, health 20
      shadow of bob from A at 2,0, health 20

    """

  check_run(world, 8, stdout)
}

test "an item appears while its cell is in transit" with scenarios {
  world = """
    terrain ............
    terrain ............
    cell 4 by 2
    owners AAB
    crowd 1
    item gem at 6,1 from 4
    character ann at 7,0
    character bob at 0,0
    route ann wait 1 6,1 take gem
    cut A B at 1 for 4
    """

  stdout = """

    Tick 0
    +A---+A---+B---+
    |b... ...a|....|
    |.... ....|....|
    +----+----+----+
    Server A: 2 cells
      ann [] at 7,0, health 20
      bob [] at 0,0, health 20
    Server B: 1 cell

       1 A  hands cell 1,0, ann [] to B: to spread a crowd

    Tick 4
    +A---+?---+B---+
    |b...|...a|....|
    |....|..*.|....|
    +----+----+----+
    Server A: 1 cell
      bob [] at 0,0, health 20
      shadow of ann from B at 7,0, health 20
    In transit from A to B: 1 cell
      ann [] at 7,0, health 20
    Server B: 1 cell

       6 B  takes cell 1,0, ann [] from A
       7 B  ann picks up gem

    Tick 8
    +A---+B---+B---+
    |b...|.... ....|
    |....|..a. ....|
    +----+----+----+
    Server A: 1 cell
      bob [] at 0,0, health 20
      shadow of ann from B at 6,1, health 20
    Server B: 2 cells
      ann [gem] at 6,1, health 20
      shadow of bob from A at 0,0, health 20

    """

  check_run(world, 8, stdout, options: "--map-every 4")
}

test "items appear through a takeover and a giving back" with scenarios {
  world = """
    terrain ............
    terrain ............
    cell 6 by 2
    owners AB
    takeover after 3
    item gem at 9,1 from 4
    item gem at 9,1 from 13
    character ann at 9,1
    route ann wait 2 take gem take gem wait 5 take gem take gem
    crash B at 2 for 9
    """

  stdout = """
       2 B  crashes
       5 A  takes over cell 1,0, ann [] from B
       6 A  ann picks up gem
       7 A  ann finds no gem
      11 B  restarts
      12 A  hands cell 1,0, ann [gem] to B: it is back
      13 B  takes cell 1,0, ann [gem] from A
      13 B  ann picks up gem
      14 B  ann finds no gem

    Tick 16
    +A-----+B-----+
    |......|......|
    |......|...a..|
    +------+------+
    Server A: 1 cell
      shadow of ann from B at 9,1, health 20
    Server B: 1 cell
      ann [gem gem] at 9,1, health 20

    """

  check_run(world, 16, stdout)
}

test "a patrol isn't handed over for an item until that has appeared" with scenarios {
  world = """
    terrain ............
    terrain ............
    cell 6 by 2
    owners AB
    item herb at 6,0 from 12
    character guard at 4,0 carrying pike
    route guard 6,0 take herb 4,0 wait 1 repeat
    """

  stdout = """
       2 A  guard steps over a border to 6,0
       3 A  guard finds no herb
       4 A  guard steps over a border to 5,0
       8 A  guard steps over a border to 6,0
       9 A  guard finds no herb
      10 A  guard steps over a border to 5,0
      14 A  guard steps over a border to 6,0
      14 A  hands guard [pike] to B: to pick something up
      15 B  takes guard [pike] from A
      15 B  guard picks up herb
      16 B  guard steps over a border to 5,0

    Tick 19
    +A-----+B-----+
    |.....g|......|
    |......|......|
    +------+------+
    Server A: 1 cell
      shadow of guard from B at 4,0, health 20
    Server B: 1 cell
      guard [pike herb] at 5,0, health 20

    """

  check_run(world, 19, stdout)
}
