import server/scenarios
import ./helpers { character, controllers, handovers, lines, rough, run, shadow_names, start }
import ./main { check_run }
import ./network { Conditions }

test "a character picks up what it's told to, from its own tile" {
  items = "item gem at 1,1\nitem key at 1,1\nitem key at 2,1"
  var simulation = start("{items}\ncharacter ann at 1,1 carrying map\nroute ann take key take key")
  expect lines(run(edit simulation, 5)) == ["1 A  ann picks up key", "2 A  ann finds no key"]
  expect character(simulation, "ann").inventory == ["map", "key"]
}

test "a pickup across the border is done by the cell's owner, after a handover" {
  var simulation = start("item gem at 10,2\ncharacter ann at 9,2\nroute ann 10,2 take gem")
  expect lines(run(edit simulation, 5))[1..] == [
    "1 A  hands ann [] to B: to pick something up",
    "2 B  takes ann [] from A",
    "2 B  ann picks up gem",
  ]
}

test "a shadow that stands on an item doesn't pick it up" {
  walker = "character ann at 9,2\nroute ann 10,2 wait 2 take gem"
  var simulation = start("item gem at 10,2\n{walker}\ncut A B at 3 for 9")
  log = run(edit simulation, 6)
  expect shadow_names(simulation, 'B') == ["ann"]
  expect not log.any(entry => entry.event is :picked_up(_, _))

  _ = run(edit simulation, 9)
  expect controllers(simulation, "ann") == ['B']
  expect character(simulation, "ann").inventory == ["gem"]
}

test "when characters on two servers race for an item, one gets it" {
  script = """
    item gem at 10,2
    character ann at 9,2
    character bob at 11,2
    route ann 10,2 take gem
    route bob 10,2 wait {each(1..4)} take gem
    """

  var simulation = start(script, each(Conditions {}, rough), each(0..5))
  _ = run(edit simulation, 100)
  expect character(simulation, "ann").inventory + character(simulation, "bob").inventory == ["gem"]
}

test "late packets don't slow down a patrol with nothing left to take" {
  items = "item herb at 9,2\nitem herb at 10,2"
  patrol = "character ann at 9,2\nroute ann take herb 10,2 take herb 9,2 repeat"
  var simulation = start("{items}\n{patrol}", Conditions { max_delay: 4 }, each(0..10))
  _ = run(edit simulation, 20)
  log = run(edit simulation, 80)
  expect handovers(log) == 0
  expect log.count(entry => entry.event is :found_nothing(_, _)) == 40
}

test "a take that finds nothing doesn't move the fight that its character is in" {
  script = """
    character ann at 9,2
    character bob at 8,2
    route ann wait 2 10,2 take herb
    fight bob ann at 1 for 9 running
    """

  var simulation = start(script)
  log = run(edit simulation, 12)
  expect handovers(log) == 0 and lines(log).has("4 A  ann finds no herb")
}

test "a take in tick 1 has no news to go by, and is handed over" {
  var simulation = start("character ann at 9,2\nroute ann 10,2 take herb")
  expect lines(run(edit simulation, 5))[1..] == [
    "1 A  hands ann [] to B: to pick something up",
    "2 B  takes ann [] from A",
    "2 B  ann finds no herb",
  ]
}

// B restarts in tick 7, and sends its news before it has heard from A again.
test "a patrol with nothing to take isn't handed over when its neighbor restarts" {
  patrol = "character ann at 9,2\nroute ann wait {each(1..5)} 10,2 take herb 9,2 repeat"
  var simulation = start("{patrol}\ncrash B at 5 for 2\ncut A B at 6 for 1")
  expect handovers(run(edit simulation, 30)) == 0
}

test "a take waits while the owner is silent, and then goes by its news" {
  walker = "character ann at 9,2\nroute ann wait 9 10,2 take herb"
  var simulation = start("{walker}\ncut A B at 2 for 18")
  expect lines(run(edit simulation, 30))
    == ["10 A  ann steps over a border to 10,2", "21 A  ann finds no herb"]
}

test "a take past the margin still brings along a fighter who's within it" {
  script = """
    character ann at 9,2
    character bob at 8,2
    route ann wait 1 12,2 take herb
    route bob wait 1 11,2
    fight bob ann at 1 for 9 running
    """

  var simulation = start(script)
  expect lines(run(edit simulation, 4)).has("4 A  hands ann [], bob [] to B: to pick something up")
}

test "someone who arrives just before an item appears across the border isn't handed over early" {
  walker = "character ann at 9,2\nroute ann wait 3 10,2 take herb"
  var simulation = start("item herb at 10,2 from 5\n{walker}")
  expect lines(run(edit simulation, 9)) == [
    "4 A  ann steps over a border to 10,2",
    "5 A  hands ann [] to B: to pick something up",
    "6 B  takes ann [] from A",
    "6 B  ann picks up herb",
  ]
}

test "news from before an item appeared doesn't rule it out afterward" {
  walker = "character ann at 9,2\nroute ann wait 2 10,2 take herb take herb"
  fault = each("cut A B at 3 for 6", "crash B at 3 for 7")
  var simulation = start("item herb at 10,2 from 5\n{walker}\n{fault}")
  expect lines(run(edit simulation, 12)).filter(line => line.contains("ann"))[1..] == [
    "4 A  ann finds no herb",
    "5 A  hands ann [] to B: to pick something up",
    "10 B  takes ann [] from A",
    "10 B  ann picks up herb",
  ]
}

test "once one item has gone, news goes by the tick of the next on its tile" {
  script = """
    item herb at 10,2 from 20
    item herb at 10,2 from 6
    item herb at 10,2
    character ann at 9,2
    character bob at 10,2
    route ann wait 2 10,2 take herb repeat
    route bob take herb
    """

  var simulation = start(script)
  expect lines(run(edit simulation, 8)) == [
    "1 B  bob picks up herb",
    "3 A  ann steps over a border to 10,2",
    "4 A  ann finds no herb",
    "7 A  hands ann [] to B: to pick something up",
    "8 B  takes ann [] from A",
    "8 B  ann picks up herb",
  ]
}

test "someone who stands to fight doesn't leave for its next take until the fight is over"
    with scenarios {
  world = """
    terrain ............
    cell 6 by 1
    owners AB
    item gem at 5,0
    item ring at 6,0
    character ann at 5,0
    character bob at 6,0
    route ann wait 2 take gem
    route bob wait 2 take ring
    fight ann bob at 3 for 6
    """

  stdout = """
       3 B  hands bob [] to A: to join a fight
       4 A  takes bob [] from B
       4 A  ann attacks bob
       9 A  ann stops attacking bob
       9 A  hands bob [] to B: to pick something up
      10 B  takes bob [] from A
      10 A  ann picks up gem
      10 B  bob picks up ring

    Tick 12
    +A-----+B-----+
    |.....a|b.....|
    +------+------+
    Server A: 1 cell
      ann [gem] at 5,0, health 14
      shadow of bob from B at 6,0, health 14
    Server B: 1 cell
      bob [ring] at 6,0, health 14
      shadow of ann from A at 5,0, health 14

    """

  check_run(world, 12, stdout)
}

test "a patrol with nothing left to take stays on one server" with scenarios {
  world = """
    terrain ............
    cell 6 by 1
    owners AB
    item herb at 5,0
    item herb at 6,0
    character ann at 5,0
    route ann take herb 6,0 take herb 5,0 repeat
    """

  stdout = """
       1 A  ann picks up herb
       2 A  ann steps over a border to 6,0
       2 A  hands ann [herb] to B: to pick something up
       3 B  takes ann [herb] from A
       3 B  ann picks up herb
       4 B  ann steps over a border to 5,0
       5 B  ann finds no herb
       6 B  ann steps over a border to 6,0
       7 B  ann finds no herb
       8 B  ann steps over a border to 5,0
       9 B  ann finds no herb
      10 B  ann steps over a border to 6,0
      11 B  ann finds no herb
      12 B  ann steps over a border to 5,0

    Tick 12
    +A-----+B-----+
    |.....a|......|
    +------+------+
    Server A: 1 cell
      shadow of ann from B at 6,0, health 20
    Server B: 1 cell
      ann [herb herb] at 5,0, health 20

    """

  check_run(world, 12, stdout)
}

test "only an item of that name on that tile causes a handover" with scenarios {
  world = """
    terrain ............
    cell 6 by 1
    owners AB
    item gem at 6,0
    item herb at 7,0
    character ann at 5,0
    route ann wait 2 6,0 take herb 7,0 take gem take herb
    """

  stdout = """
       3 A  ann steps over a border to 6,0
       4 A  ann finds no herb
       6 A  ann finds no gem
       6 A  hands ann [] to B: to pick something up
       7 B  takes ann [] from A
       7 B  ann picks up herb

    Tick 10
    +A-----+B-----+
    |......|*a....|
    +------+------+
    Server A: 1 cell
      shadow of ann from B at 7,0, health 20
    Server B: 1 cell
      ann [herb] at 7,0, health 20

    """

  check_run(world, 10, stdout)
}

test "the second of two items on a tile still causes a handover" with scenarios {
  world = """
    terrain ............
    cell 6 by 1
    owners AB
    item herb at 6,0
    item herb at 6,0
    character ann at 5,0
    character bob at 6,0
    route bob take herb
    route ann wait 4 6,0 take herb
    """

  stdout = """
       1 B  bob picks up herb
       5 A  ann steps over a border to 6,0
       5 A  hands ann [] to B: to pick something up
       6 B  takes ann [] from A
       6 B  ann picks up herb

    Tick 8
    +A-----+B-----+
    |......|2.....|
    +------+------+
    Server A: 1 cell
      shadow of ann from B at 6,0, health 20
      shadow of bob from B at 6,0, health 20
    Server B: 1 cell
      ann [herb] at 6,0, health 20
      bob [herb] at 6,0, health 20

    """

  check_run(world, 8, stdout)
}

test "whoever is handed over for an item may be beaten to it" with scenarios {
  world = """
    terrain ............
    cell 6 by 1
    owners AB
    item herb at 6,0
    character ann at 5,0
    character bob at 6,0
    route bob wait 4 take herb
    route ann wait 4 6,0 take herb
    """

  stdout = """
       5 A  ann steps over a border to 6,0
       5 A  hands ann [] to B: to pick something up
       5 B  bob picks up herb
       6 B  takes ann [] from A
       6 B  ann finds no herb

    Tick 8
    +A-----+B-----+
    |......|2.....|
    +------+------+
    Server A: 1 cell
      shadow of ann from B at 6,0, health 20
      shadow of bob from B at 6,0, health 20
    Server B: 1 cell
      ann [] at 6,0, health 20
      bob [herb] at 6,0, health 20

    """

  check_run(world, 8, stdout)
}

test "no news of a tile doesn't count as no item" with scenarios {
  world = """
    terrain ............
    cell 6 by 1
    owners AB
    item herb at 6,0
    character ann at 5,0
    route ann wait 7 6,0 take herb 4,0
    crash B at 1 for 10
    """

  stdout = """
       1 B  crashes
       8 A  ann steps over a border to 6,0
      11 B  restarts
      12 A  hands ann [] to B: to pick something up
      13 B  takes ann [] from A
      13 B  ann picks up herb
      14 B  ann steps over a border to 5,0

    Tick 16
    +A-----+B-----+
    |....a.|......|
    +------+------+
    Server A: 1 cell
      shadow of ann from B at 4,0, health 20
    Server B: 1 cell
      ann [herb] at 4,0, health 20

    """

  check_run(world, 16, stdout)
}

test "a take past the margin is handed over, even with nothing there" with scenarios {
  world = """
    terrain ............
    cell 6 by 1
    owners AB
    margin 1
    character ann at 5,0
    route ann wait 2 6,0 take herb 7,0 take herb
    """

  stdout = """
       3 A  ann steps over a border to 6,0
       4 A  ann finds no herb
       5 A  hands ann [] to B: to pick something up
       6 B  takes ann [] from A
       6 B  ann finds no herb

    Tick 8
    +A-----+B-----+
    |......|.a....|
    +------+------+
    Server A: 1 cell
      shadow of ann from B at 7,0, health 20
    Server B: 1 cell
      ann [] at 7,0, health 20

    """

  check_run(world, 8, stdout)
}

test "a fight whose members take on two servers' ground visits each in turn" with scenarios {
  world = """
    terrain ...
    terrain ...
    terrain ...
    owners AAA
    owners BAC
    owners AAA
    item gem at 0,1
    item ring at 2,1
    character cy at 1,1
    character bob at 1,1
    character ann at 1,1
    route cy wait 2 0,1 take gem
    route bob wait 2 2,1 take ring
    fight bob ann at 1 for 8 running
    fight cy ann at 1 for 8 running
    """

  stdout = """
       1 A  bob attacks ann
       1 A  cy attacks ann
       3 A  bob steps over a border to 2,1
       3 A  cy steps over a border to 0,1
       3 A  hands ann [], bob [], cy [] to B: to pick something up
       4 B  takes ann [], bob [], cy [] from A
       4 B  cy picks up gem
       4 B  hands ann [], bob [], cy [gem] to C: to pick something up
       5 C  takes ann [], bob [], cy [gem] from B
       5 C  bob picks up ring

    Tick 6
    +A+A+A+
    |. . .|
    +B+A+C+
    |c|a|b|
    +A+A+A+
    |. . .|
    +-+-+-+
    Server A: 7 cells
      shadow of ann from C at 1,1, health 10
      shadow of bob from C at 2,1, health 15
      shadow of cy from C at 0,1, health 15
    Server B: 1 cell
      shadow of ann from C at 1,1, health 10
      shadow of bob from C at 2,1, health 15
      shadow of cy from C at 0,1, health 15
    Server C: 1 cell
      ann [] at 1,1, health 8
      bob [ring] at 2,1, health 14, attacking ann
      cy [gem] at 0,1, health 14, attacking ann

    """

  check_run(world, 6, stdout)
}
