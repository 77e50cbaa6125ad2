import server/scenarios
import ./helpers { character, controllers, handovers, lines, rough, run, start }
import ./main { check_run }

test "a fight waits for its time and its foe, and holds both still while it lasts" {
  script = """
    character ann at 0,0
    character bob at 5,0
    route bob 1,0 1,4
    fight ann bob at 2 for 3
    """

  var simulation = start(script)
  expect lines(run(edit simulation, 6)) == ["4 A  ann attacks bob", "6 A  ann stops attacking bob"]
  expect character(simulation, "bob").at.x == 2

  expect run(edit simulation, 20).is_empty()
  expect character(simulation, "bob").at.y == 4
  expect character(simulation, "ann").health == 17 and character(simulation, "bob").health == 17
}

test "the fallen take no more blows, stay where they are, and keep what they carry" {
  script = """
    character ann at 0,0
    character bob at 1,0 health 3 carrying coin
    character cy at 2,0
    route bob 9,0
    fight ann bob at 1 for 9
    fight cy bob at 1 for 9
    fight bob cy at 5 for 9
    """

  var simulation = start(script)
  expect lines(run(edit simulation, 9))[2..]
    == ["2 A  bob falls", "2 A  ann stops attacking bob", "2 A  cy stops attacking bob"]
  bob = character(simulation, "bob")
  expect bob.health == 0 and bob.at.x == 1 and bob.inventory == ["coin"]
  expect character(simulation, "cy").health == 19
}

test "a running fight ends when the foe gets away" {
  pair = "character ann at 0,0\ncharacter bob at 1,0\nroute bob 9,0"
  var simulation = start("{pair}\nfight ann bob at 1 for 9 running")
  expect lines(run(edit simulation, 9)) == ["1 A  ann attacks bob", "3 A  ann stops attacking bob"]
  expect character(simulation, "bob").health == 18
}

// Ann and Cy are out of each other's reach, and are in one fight only through Bob.
const chase: Str = """
  character ann at 4,2 health 50
  character bob at 6,2 health 99
  character cy at 8,2 health 50
  route ann 25,2
  route bob 27,2
  route cy 29,2
  fight ann bob at 1 for 30 running
  fight cy bob at 1 for 30 running
  """

test "a fight crosses as one, when its last member is past the margin" {
  var simulation = start(chase)
  log = run(edit simulation, 9)
  expect handovers(log) == 1
  expect lines(log).last_items(2) == [
    "8 A  hands ann [], bob [], cy [] to B: past the margin",
    "9 B  takes ann [], bob [], cy [] from A",
  ]
}

test "a fight loses and repeats no round as it crosses a rough network" {
  var simulation = start(chase, rough, each(0..20))
  for _ in 0..150 {
    _ = simulation.tick()
    if controllers(simulation, "ann") is [_] and character(simulation, "ann").attack is not none {
      expect controllers(simulation, "bob") == controllers(simulation, "ann")
      expect controllers(simulation, "cy") == controllers(simulation, "ann")
    }
  }

  expect ["ann", "bob", "cy"].map(name => character(simulation, name).health) == [20, 39, 20]
}

test "an attacker who is felled by a third stops in that tick" with scenarios {
  world = """
    terrain ............
    cell 6 by 1
    owners AA
    character ann at 1,0 health 2
    character bob at 2,0
    character cy at 0,0
    route bob 9,0
    fight ann bob at 1 for 9
    fight cy ann at 1 for 9
    """

  stdout = """

    Tick 0
    +A-----+A-----+
    |cab... ......|
    +------+------+
    Server A: 2 cells
      ann [] at 1,0, health 2
      bob [] at 2,0, health 20
      cy [] at 0,0, health 20

       1 A  ann attacks bob
       1 A  cy attacks ann
       1 A  ann falls
       1 A  cy stops attacking ann
       1 A  ann stops attacking bob

    Tick 1
    +A-----+A-----+
    |cab... ......|
    +------+------+
    Server A: 2 cells
      ann [] at 1,0, health 0
      bob [] at 2,0, health 19
      cy [] at 0,0, health 19


    Tick 2
    +A-----+A-----+
    |ca.b.. ......|
    +------+------+
    Server A: 2 cells
      ann [] at 1,0, health 0
      bob [] at 3,0, health 19
      cy [] at 0,0, health 19

    """

  check_run(world, 2, stdout, "--map-every 1")
}

test "whoever's foe falls in a later round is free to attack in the next tick" with scenarios {
  world = """
    terrain ............
    cell 6 by 1
    owners AA
    character al at 0,0
    character ann at 1,0 health 2
    character bob at 2,0
    character dee at 0,0
    fight al ann at 1 for 9
    fight ann bob at 1 for 9
    fight al dee at 2 for 1
    """

  stdout = """
       1 A  al attacks ann
       1 A  ann attacks bob
       1 A  ann falls
       1 A  ann stops attacking bob
       1 A  al stops attacking ann
       2 A  al attacks dee
       2 A  al stops attacking dee

    Tick 3
    +A-----+A-----+
    |2ab... ......|
    +------+------+
    Server A: 2 cells
      al [] at 0,0, health 18
      ann [] at 1,0, health 0
      bob [] at 2,0, health 19
      dee [] at 0,0, health 19

    """

  check_run(world, 3, stdout)
}

test "the rest of a party stops after the last round, by name, before any route" with scenarios {
  world = """
    terrain ............
    cell 6 by 1
    owners AA
    item gem at 9,0
    character abe at 9,0
    character ann at 1,0
    character bob at 1,0
    character cy at 3,0
    character dee at 3,0
    character zed at 2,0 health 3
    route abe take gem
    fight ann zed at 1 for 5
    fight bob zed at 1 for 5
    fight cy zed at 1 for 5
    fight dee zed at 1 for 5
    """

  stdout = """
       1 A  ann attacks zed
       1 A  bob attacks zed
       1 A  cy attacks zed
       1 A  dee attacks zed
       1 A  zed falls
       1 A  cy stops attacking zed
       1 A  dee stops attacking zed
       1 A  ann stops attacking zed
       1 A  bob stops attacking zed
       1 A  abe picks up gem

    Tick 1
    +A-----+A-----+
    |.2z2.. ...a..|
    +------+------+
    Server A: 2 cells
      abe [gem] at 9,0, health 20
      ann [] at 1,0, health 19
      bob [] at 1,0, health 19
      cy [] at 3,0, health 19
      dee [] at 3,0, health 20
      zed [] at 2,0, health 0

    """

  check_run(world, 1, stdout)
}

test "someone who has fallen isn't handed over with its foe" with scenarios {
  world = """
    terrain ............
    cell 6 by 1
    owners AB
    item gem at 6,0
    character ann at 4,0 health 8
    character bob at 5,0
    character cy at 3,0
    route bob wait 3 6,0 take gem
    fight ann bob at 1 for 9 running
    fight cy ann at 1 for 9 running
    """

  stdout = """
       1 A  ann attacks bob
       1 A  cy attacks ann
       4 A  ann falls
       4 A  cy stops attacking ann
       4 A  ann stops attacking bob
       4 A  bob steps over a border to 6,0
       4 A  hands bob [] to B: to pick something up
       5 B  takes bob [] from A
       5 B  bob picks up gem

    Tick 6
    +A-----+B-----+
    |...ca.|b.....|
    +------+------+
    Server A: 1 cell
      ann [] at 4,0, health 0
      cy [] at 3,0, health 16
      shadow of bob from B at 6,0, health 16
    Server B: 1 cell
      bob [gem] at 6,0, health 16
      shadow of ann from A at 4,0, health 0
      shadow of cy from A at 3,0, health 16

    """

  check_run(world, 6, stdout)
}

test "of two foes in reach, the one whose fight was due first is attacked" with scenarios {
  world = """
    terrain ............
    cell 6 by 1
    owners AA
    character ann at 0,0 health 3
    character bob at 8,0
    character cy at 8,0
    route ann 8,0
    fight ann bob at 5 for 3
    fight ann cy at 1 for 3
    """

  stdout = """
       7 A  ann attacks cy
       9 A  ann falls
       9 A  ann stops attacking cy

    Tick 10
    +A-----+A-----+
    |...... a.2...|
    +------+------+
    Server A: 2 cells
      ann [] at 6,0, health 0
      bob [] at 8,0, health 20
      cy [] at 8,0, health 17

    """

  check_run(world, 10, stdout)
}

test "ties between fights go by foe, then by rounds, then to standing" with scenarios {
  world = """
    terrain ............
    cell 6 by 1
    owners AA
    character ann at 0,0
    character bob at 1,0
    character cy at 1,0
    character dee at 11,0
    route ann 2,0
    fight ann cy at 2 for 1
    fight ann bob at 2 for 3
    fight ann bob at 2 for 2 running
    fight ann bob at 2 for 2
    fight ann dee at 1 for 1
    """

  stdout = """

    Tick 0
    +A-----+A-----+
    |a2.... .....d|
    +------+------+
    Server A: 2 cells
      ann [] at 0,0, health 20
      bob [] at 1,0, health 20
      cy [] at 1,0, health 20
      dee [] at 11,0, health 20

       2 A  ann attacks bob

    Tick 2
    +A-----+A-----+
    |.3.... .....d|
    +------+------+
    Server A: 2 cells
      ann [] at 1,0, health 19, attacking bob
      bob [] at 1,0, health 19
      cy [] at 1,0, health 20
      dee [] at 11,0, health 20

       3 A  ann stops attacking bob
       4 A  ann attacks bob

    Tick 4
    +A-----+A-----+
    |.2a... .....d|
    +------+------+
    Server A: 2 cells
      ann [] at 2,0, health 17, attacking bob
      bob [] at 1,0, health 17
      cy [] at 1,0, health 20
      dee [] at 11,0, health 20

       5 A  ann stops attacking bob
       6 A  ann attacks bob

    Tick 6
    +A-----+A-----+
    |.2a... .....d|
    +------+------+
    Server A: 2 cells
      ann [] at 2,0, health 15, attacking bob
      bob [] at 1,0, health 15
      cy [] at 1,0, health 20
      dee [] at 11,0, health 20

       8 A  ann stops attacking bob

    Tick 8
    +A-----+A-----+
    |.2a... .....d|
    +------+------+
    Server A: 2 cells
      ann [] at 2,0, health 13
      bob [] at 1,0, health 13
      cy [] at 1,0, health 20
      dee [] at 11,0, health 20

       9 A  ann attacks cy
       9 A  ann stops attacking cy

    Tick 10
    +A-----+A-----+
    |.2a... .....d|
    +------+------+
    Server A: 2 cells
      ann [] at 2,0, health 12
      bob [] at 1,0, health 13
      cy [] at 1,0, health 19
      dee [] at 11,0, health 20

    """

  check_run(world, 10, stdout, "--map-every 2")
}

test "the fight that was due first comes first after a crossing too" with scenarios {
  world = """
    terrain ............
    cell 6 by 1
    owners AB
    character ann at 0,0
    character bob at 11,0
    character cy at 11,0
    route ann 11,0
    fight ann bob at 5 for 1
    fight ann cy at 1 for 2
    """

  stdout = """
       6 A  ann steps over a border to 6,0
       8 A  hands ann [] to B: past the margin
       9 B  takes ann [] from A
      10 B  ann attacks cy
      11 B  ann stops attacking cy
      12 B  ann attacks bob
      12 B  ann stops attacking bob

    Tick 15
    +A-----+B-----+
    |......|.....3|
    +------+------+
    Server A: 1 cell
    Server B: 1 cell
      ann [] at 11,0, health 17
      bob [] at 11,0, health 19
      cy [] at 11,0, health 18

    """

  check_run(world, 15, stdout)
}

test "a chase of three crosses in one parcel, and ends on the other server" with scenarios {
  world = """
    terrain ..................
    cell 9 by 1
    owners AB
    character ann at 4,0 carrying net
    character bob at 6,0 health 40 carrying purse
    character cy at 8,0
    route ann 13,0
    route bob 15,0
    route cy 17,0
    fight ann bob at 1 for 9 running
    fight cy bob at 1 for 9 running
    """

  stdout = """
       1 A  ann attacks bob
       1 A  cy attacks bob
       1 A  cy steps over a border to 9,0
       3 A  bob steps over a border to 9,0
       5 A  ann steps over a border to 9,0
       7 A  hands ann [net], bob [purse], cy [] to B: past the margin
       8 B  takes ann [net], bob [purse], cy [] from A
       9 B  ann stops attacking bob
       9 B  cy stops attacking bob

    Tick 10
    +A--------+B--------+
    |.........|....a.b.c|
    +---------+---------+
    Server A: 1 cell
    Server B: 1 cell
      ann [net] at 13,0, health 11
      bob [purse] at 15,0, health 22
      cy [] at 17,0, health 11

    """

  check_run(world, 10, stdout)
}
