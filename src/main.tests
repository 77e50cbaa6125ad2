// These tests run the real main on a simulated machine.
import server/scenarios { CommandResult, run_command, start_command }

const walk: Str = """
  terrain ......
  cell 3 by 1
  margin 1
  owners AB
  character ann at 2,0 carrying key
  route ann 5,0
  """

fn with_tool(scene: fn()) {
  files = [("walk", walk), ("wrong", "terrain .\nfly"), ("empty", "")]
  scenarios.run(main, autostart: false, files: files.map(x => (x.0, x.1.bytes)), scene)
}

test "a run prints its log, and then the map" with scenarios {
  stdout = """
       1 A  ann steps over a border to 3,0
       2 A  hands ann [key] to B: past the margin
       3 B  takes ann [key] from A

    Tick 3
    +A--+B--+
    |...|..a|
    +---+---+
    Server A: 1 cell
      shadow of ann from B at 4,0, health 20
    Server B: 1 cell
      ann [key] at 5,0, health 20

    """

  with_tool(() => {
    expect run_command("walk --ticks 3") == CommandResult { stdout }
  })
}

test "the map can be drawn along the way" with scenarios {
  with_tool(() => {
    output = run_command("walk --ticks 8 --map-every 4").stdout
    expect output.lines().filter(line => line.starts_with("Tick")) == ["Tick 0", "Tick 4", "Tick 8"]
  })
}

test "the seed decides a run" with scenarios {
  with_tool(() => {
    command = "walk --delay 9 --loss 50 --duplication 50"
    expect run_command("{command} --seed 1") == run_command("{command} --seed 1")
    expect run_command("{command} --seed 1") != run_command("{command} --seed 2")
  })
}

test "each kind of mistake has its exit code" with scenarios {
  with_tool(() => {
    expect run_command("wrong")
      == CommandResult { exit_code: 1, stderr: "borders: wrong:2: no line begins with \"fly\"\n" }
    expect run_command("empty")
      == CommandResult { exit_code: 1, stderr: "borders: empty: there's no terrain\n" }
    expect run_command("x")
      == CommandResult { exit_code: 2, stderr: "borders: \"x\": no such file or folder\n" }
    expect run_command("walk --loss 101").exit_code == 2
    expect run_command("walk --delay 0").exit_code == 2
  })
}

test "a reader that goes away ends the tool with 141" with scenarios {
  with_tool(() => {
    process = start_command("walk")
    process.close_output()
    expect process.wait_for_exit(1m) == 141
  })
}

const market: [u8] = embed "../examples/market.world"

test "the example world does what its comments say" with scenarios {
  scenarios.run(main, autostart: false, files: [("market", market)], () => {
    log = run_command("market --ticks 60").stdout
    expect log.contains("  13 B  crashes\n")
    expect log.contains("  18 B  takes ann [letter coin] from A\n")
    expect log.contains("guard steps over a border") and not log.contains("hands guard")
    expect log.contains("A  hands hal [], ivy [], thief [purse] to B: past the margin\n")
    expect log.contains("C  hands eve [axe] to B: to join a fight\n")
    expect log.contains("C  hands cell ")
  })
}

// Other files use this for their cases that give a whole output.
pub fn check_run(world: Str, ticks: Int, stdout: Str, options: Str = "") {
  scenarios.run(main, autostart: false, files: [("world", world.bytes)], () => {
    expect run_command("world --ticks {ticks} {options}") == CommandResult { stdout }
  })
}

test "a shadow sent in the very tick of a character's last step is recent enough to leave for"
    with scenarios {
  world = """
    terrain ............
    cell 6 by 1
    owners AB
    character ann at 5,0
    character bob at 10,0
    route bob 7,0 wait 20
    fight bob ann at 1 for 2
    """

  stdout = """
       4 B  hands bob [] to A: to join a fight
       5 A  takes bob [] from B
       5 A  bob attacks ann
       6 A  bob stops attacking ann

    Tick 8
    +A-----+B-----+
    |.....a|.b....|
    +------+------+
    Server A: 1 cell
      ann [] at 5,0, health 18
      bob [] at 7,0, health 18
    Server B: 1 cell
      shadow of ann from A at 5,0, health 18
      shadow of bob from A at 7,0, health 18

    """

  check_run(world, 8, stdout)
}

test "a takeover after no ticks is a mistake in the world file" with scenarios {
  world = "terrain ..\nowners AB\ntakeover after 0\n"
  stderr = "borders: zero.world:3: expected a number from 1 to a billion, but found \"0\"\n"
  scenarios.run(main, autostart: false, files: [("zero.world", world.bytes)], () => {
    expect run_command("zero.world") == CommandResult { exit_code: 1, stderr }
  })
}

test "an item from tick 0 is a mistake" with scenarios {
  world = """
    terrain ............
    terrain ............
    cell 6 by 2
    owners AB
    item gem at 9,1 from 0
    """

  stderr = "borders: zero.world:5: expected a number from 1 to a billion, but found \"0\"\n"
  scenarios.run(main, autostart: false, files: [("zero.world", world.bytes)], () => {
    expect run_command("zero.world") == CommandResult { exit_code: 1, stderr }
  })
}

test "an attacker who is felled by a third stops in that tick" with scenarios {
  world = """
    terrain ............
    cell 6 by 1
    owners AA
    character ann at 1,0 health 2
    character bob at 2,0
    character cy at 0,0
    route bob 9,0
    fight ann bob at 1 for 9
    fight cy ann at 1 for 9
    """

  stdout = """

    Tick 0
    +A-----+A-----+
    |cab... ......|
    +------+------+
    Server A: 2 cells
      ann [] at 1,0, health 2
      bob [] at 2,0, health 20
      cy [] at 0,0, health 20

       1 A  ann attacks bob
       1 A  cy attacks ann
       1 A  ann falls
       1 A  cy stops attacking ann
       1 A  ann stops attacking bob

    Tick 1
    +A-----+A-----+
    |cab... ......|
    +------+------+
    Server A: 2 cells
      ann [] at 1,0, health 0
      bob [] at 2,0, health 19
      cy [] at 0,0, health 19


    Tick 2
    +A-----+A-----+
    |ca.b.. ......|
    +------+------+
    Server A: 2 cells
      ann [] at 1,0, health 0
      bob [] at 3,0, health 19
      cy [] at 0,0, health 19

    """

  check_run(world, 2, stdout, "--map-every 1")
}

test "whoever's foe falls in a later round is free to attack in the next tick" with scenarios {
  world = """
    terrain ............
    cell 6 by 1
    owners AA
    character al at 0,0
    character ann at 1,0 health 2
    character bob at 2,0
    character dee at 0,0
    fight al ann at 1 for 9
    fight ann bob at 1 for 9
    fight al dee at 2 for 1
    """

  stdout = """
       1 A  al attacks ann
       1 A  ann attacks bob
       1 A  ann falls
       1 A  ann stops attacking bob
       1 A  al stops attacking ann
       2 A  al attacks dee
       2 A  al stops attacking dee

    Tick 3
    +A-----+A-----+
    |2ab... ......|
    +------+------+
    Server A: 2 cells
      al [] at 0,0, health 18
      ann [] at 1,0, health 0
      bob [] at 2,0, health 19
      dee [] at 0,0, health 19

    """

  check_run(world, 3, stdout)
}

test "the rest of a party stops after the last round, by name, before any route" with scenarios {
  world = """
    terrain ............
    cell 6 by 1
    owners AA
    item gem at 9,0
    character abe at 9,0
    character ann at 1,0
    character bob at 1,0
    character cy at 3,0
    character dee at 3,0
    character zed at 2,0 health 3
    route abe take gem
    fight ann zed at 1 for 5
    fight bob zed at 1 for 5
    fight cy zed at 1 for 5
    fight dee zed at 1 for 5
    """

  stdout = """
       1 A  ann attacks zed
       1 A  bob attacks zed
       1 A  cy attacks zed
       1 A  dee attacks zed
       1 A  zed falls
       1 A  cy stops attacking zed
       1 A  dee stops attacking zed
       1 A  ann stops attacking zed
       1 A  bob stops attacking zed
       1 A  abe picks up gem

    Tick 1
    +A-----+A-----+
    |.2z2.. ...a..|
    +------+------+
    Server A: 2 cells
      abe [gem] at 9,0, health 20
      ann [] at 1,0, health 19
      bob [] at 1,0, health 19
      cy [] at 3,0, health 19
      dee [] at 3,0, health 20
      zed [] at 2,0, health 0

    """

  check_run(world, 1, stdout)
}

test "someone who has fallen isn't handed over with its foe" with scenarios {
  world = """
    terrain ............
    cell 6 by 1
    owners AB
    item gem at 6,0
    character ann at 4,0 health 8
    character bob at 5,0
    character cy at 3,0
    route bob wait 3 6,0 take gem
    fight ann bob at 1 for 9 running
    fight cy ann at 1 for 9 running
    """

  stdout = """
       1 A  ann attacks bob
       1 A  cy attacks ann
       4 A  ann falls
       4 A  cy stops attacking ann
       4 A  ann stops attacking bob
       4 A  bob steps over a border to 6,0
       4 A  hands bob [] to B: to pick something up
       5 B  takes bob [] from A
       5 B  bob picks up gem

    Tick 6
    +A-----+B-----+
    |...ca.|b.....|
    +------+------+
    Server A: 1 cell
      ann [] at 4,0, health 0
      cy [] at 3,0, health 16
      shadow of bob from B at 6,0, health 16
    Server B: 1 cell
      bob [gem] at 6,0, health 16
      shadow of ann from A at 4,0, health 0
      shadow of cy from A at 3,0, health 16

    """

  check_run(world, 6, stdout)
}

test "of two foes in reach, the one whose fight was due first is attacked" with scenarios {
  world = """
    terrain ............
    cell 6 by 1
    owners AA
    character ann at 0,0 health 3
    character bob at 8,0
    character cy at 8,0
    route ann 8,0
    fight ann bob at 5 for 3
    fight ann cy at 1 for 3
    """

  stdout = """
       7 A  ann attacks cy
       9 A  ann falls
       9 A  ann stops attacking cy

    Tick 10
    +A-----+A-----+
    |...... a.2...|
    +------+------+
    Server A: 2 cells
      ann [] at 6,0, health 0
      bob [] at 8,0, health 20
      cy [] at 8,0, health 17

    """

  check_run(world, 10, stdout)
}

test "ties between fights go by foe, then by rounds, then to standing" with scenarios {
  world = """
    terrain ............
    cell 6 by 1
    owners AA
    character ann at 0,0
    character bob at 1,0
    character cy at 1,0
    character dee at 11,0
    route ann 2,0
    fight ann cy at 2 for 1
    fight ann bob at 2 for 3
    fight ann bob at 2 for 2 running
    fight ann bob at 2 for 2
    fight ann dee at 1 for 1
    """

  stdout = """

    Tick 0
    +A-----+A-----+
    |a2.... .....d|
    +------+------+
    Server A: 2 cells
      ann [] at 0,0, health 20
      bob [] at 1,0, health 20
      cy [] at 1,0, health 20
      dee [] at 11,0, health 20

       2 A  ann attacks bob

    Tick 2
    +A-----+A-----+
    |.3.... .....d|
    +------+------+
    Server A: 2 cells
      ann [] at 1,0, health 19, attacking bob
      bob [] at 1,0, health 19
      cy [] at 1,0, health 20
      dee [] at 11,0, health 20

       3 A  ann stops attacking bob
       4 A  ann attacks bob

    Tick 4
    +A-----+A-----+
    |.2a... .....d|
    +------+------+
    Server A: 2 cells
      ann [] at 2,0, health 17, attacking bob
      bob [] at 1,0, health 17
      cy [] at 1,0, health 20
      dee [] at 11,0, health 20

       5 A  ann stops attacking bob
       6 A  ann attacks bob

    Tick 6
    +A-----+A-----+
    |.2a... .....d|
    +------+------+
    Server A: 2 cells
      ann [] at 2,0, health 15, attacking bob
      bob [] at 1,0, health 15
      cy [] at 1,0, health 20
      dee [] at 11,0, health 20

       8 A  ann stops attacking bob

    Tick 8
    +A-----+A-----+
    |.2a... .....d|
    +------+------+
    Server A: 2 cells
      ann [] at 2,0, health 13
      bob [] at 1,0, health 13
      cy [] at 1,0, health 20
      dee [] at 11,0, health 20

       9 A  ann attacks cy
       9 A  ann stops attacking cy

    Tick 10
    +A-----+A-----+
    |.2a... .....d|
    +------+------+
    Server A: 2 cells
      ann [] at 2,0, health 12
      bob [] at 1,0, health 13
      cy [] at 1,0, health 19
      dee [] at 11,0, health 20

    """

  check_run(world, 10, stdout, "--map-every 2")
}

test "the fight that was due first comes first after a crossing too" with scenarios {
  world = """
    terrain ............
    cell 6 by 1
    owners AB
    character ann at 0,0
    character bob at 11,0
    character cy at 11,0
    route ann 11,0
    fight ann bob at 5 for 1
    fight ann cy at 1 for 2
    """

  stdout = """
       6 A  ann steps over a border to 6,0
       8 A  hands ann [] to B: past the margin
       9 B  takes ann [] from A
      10 B  ann attacks cy
      11 B  ann stops attacking cy
      12 B  ann attacks bob
      12 B  ann stops attacking bob

    Tick 15
    +A-----+B-----+
    |......|.....3|
    +------+------+
    Server A: 1 cell
    Server B: 1 cell
      ann [] at 11,0, health 17
      bob [] at 11,0, health 19
      cy [] at 11,0, health 18

    """

  check_run(world, 15, stdout)
}

// Bob and Cy are in one fight through Ann. `ground` is the rest of the world.
fn check_either_order_of_characters(ground: Str, bob: Str, cy: Str) {
  fights = "fight bob ann at 1 for 9 running\nfight cy ann at 1 for 9 running"
  one = "{ground}\n{fights}\ncharacter bob at {bob}\ncharacter cy at {cy}"
  other = "{ground}\n{fights}\ncharacter cy at {cy}\ncharacter bob at {bob}"
  scenarios.run(main, autostart: false, files: [("one", one.bytes), ("other", other.bytes)], () => {
    result = run_command("one --ticks 5")
    expect result.stdout.contains(" hands ") and result == run_command("other --ticks 5")
  })
}

test "the order of character lines doesn't decide whose take a fight leaves for" with scenarios {
  ground = """
    terrain .........
    cell 3 by 1
    owners BAC
    item gem at 2,0
    item gem at 6,0
    character ann at 4,0
    route bob 2,0 take gem
    route cy 6,0 take gem
    """

  check_either_order_of_characters(ground, "3,0", "5,0")
}

test "the order of character lines doesn't decide which cell a fight leaves with" with scenarios {
  ground = """
    terrain .......
    owners BAAAAAB
    crowd 3
    character ann at 3,0
    character dee at 3,0
    character eve at 3,0
    character fay at 3,0
    """

  check_either_order_of_characters(ground, "1,0", "5,0")
}
