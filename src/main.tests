// The command's own tests: its options, its mistakes and its exit codes. They run the real main on
// a simulated machine.
import server/scenarios { CommandResult, run_command, start_command }

const walk: Str = """
  terrain ......
  cell 3 by 1
  margin 1
  owners AB
  character ann at 2,0 carrying key
  route ann 5,0
  """

// Runs the scene on a machine that has these files, each given as a name and a text.
pub fn with_worlds(files: [(Str, Str)], scene: fn()) {
  scenarios.run(main, autostart: false, files: files.map(x => (x.0, x.1.bytes)), scene)
}

// Other files use this for their cases that give a whole output.
pub fn check_run(world: Str, ticks: Int, stdout: Str, options: Str = "") {
  with_worlds([("world", world)], () => {
    expect run_command("world --ticks {ticks} {options}") == CommandResult { stdout }
  })
}

fn with_tool(scene: fn()) {
  with_worlds([("walk", walk), ("wrong", "terrain .\nfly"), ("empty", "")], scene)
}

test "a run prints its log, and then the map" with scenarios {
  stdout = """
       1 A  ann steps over a border to 3,0
       2 A  hands ann [key] to B: past the margin
       3 B  takes ann [key] from A

    Tick 3
    +A--+B--+
    |...|..a|
    +---+---+
    Server A: 1 cell
      shadow of ann from B at 4,0, health 20
    Server B: 1 cell
      ann [key] at 5,0, health 20

    """

  with_tool(() => {
    expect run_command("walk --ticks 3") == CommandResult { stdout }
  })
}

test "the map can be drawn along the way" with scenarios {
  with_tool(() => {
    output = run_command("walk --ticks 8 --map-every 4").stdout
    expect output.lines().filter(line => line.starts_with("Tick")) == ["Tick 0", "Tick 4", "Tick 8"]
  })
}

test "the seed decides a run" with scenarios {
  with_tool(() => {
    command = "walk --delay 9 --loss 50 --duplication 50"
    expect run_command("{command} --seed 1") == run_command("{command} --seed 1")
    expect run_command("{command} --seed 1") != run_command("{command} --seed 2")
  })
}

test "each kind of mistake has its exit code" with scenarios {
  with_tool(() => {
    expect run_command("wrong")
      == CommandResult { exit_code: 1, stderr: "borders: wrong:2: no line begins with \"fly\"\n" }
    expect run_command("empty")
      == CommandResult { exit_code: 1, stderr: "borders: empty: there's no terrain\n" }
    expect run_command("x")
      == CommandResult { exit_code: 2, stderr: "borders: \"x\": no such file or folder\n" }
    expect run_command("walk --loss 101").exit_code == 2
    expect run_command("walk --delay 0").exit_code == 2
  })
}

test "a reader that goes away ends the tool with 141" with scenarios {
  with_tool(() => {
    process = start_command("walk")
    process.close_output()
    expect process.wait_for_exit(1m) == 141
  })
}

const market: [u8] = embed "../examples/market.world"

test "the example world does what its comments say" with scenarios {
  scenarios.run(main, autostart: false, files: [("market", market)], () => {
    log = run_command("market --ticks 60").stdout
    expect log.contains("  13 B  crashes\n")
    expect log.contains("  18 B  takes ann [letter coin] from A\n")
    expect log.contains("guard steps over a border") and not log.contains("hands guard")
    expect log.contains("A  hands hal [], ivy [], thief [purse] to B: past the margin\n")
    expect log.contains("C  hands eve [axe] to B: to join a fight\n")
    expect log.contains("C  hands cell ")
  })
}

test "a takeover after no ticks is a mistake in the world file" with scenarios {
  world = "terrain ..\nowners AB\ntakeover after 0\n"
  stderr = "borders: zero.world:3: expected a number from 1 to a billion, but found \"0\"\n"
  with_worlds([("zero.world", world)], () => {
    expect run_command("zero.world") == CommandResult { exit_code: 1, stderr }
  })
}

test "an item from tick 0 is a mistake" with scenarios {
  world = """
    terrain ............
    terrain ............
    cell 6 by 2
    owners AB
    item gem at 9,1 from 0
    """

  stderr = "borders: zero.world:5: expected a number from 1 to a billion, but found \"0\"\n"
  with_worlds([("zero.world", world)], () => {
    expect run_command("zero.world") == CommandResult { exit_code: 1, stderr }
  })
}

test "a seed gives just this run on a rough network" with scenarios {
  world = """
    terrain ..................
    cell 6 by 1
    owners ABC
    takeover after 3
    item gem at 9,0
    character ann at 4,0 carrying key
    character bob at 13,0 carrying axe
    route ann 9,0 take gem 12,0
    fight bob ann at 1 for 2
    """

  stdout = """
       2 A  ann steps over a border to 6,0
       4 A  hands ann [key] to B: past the margin
       5 B  takes ann [key] from A
       6 B  ann picks up gem
       7 C  crashes
      11 A  takes over cell 2,0, bob [axe] from C
      11 B  ann steps over a border to 12,0
      16 B  hands ann [key gem] to A: to join a fight
      17 A  takes ann [key gem] from B
      17 A  bob attacks ann
      18 B  crashes
      18 A  bob stops attacking ann
      23 B  restarts
      25 C  restarts
      27 A  hands cell 2,0, ann [key gem], bob [axe] to C: it is back
      28 C  crashes

    Tick 30
    +A-----+B-----+?-----+
    |......|......|ab....|
    +------+------+------+
    Server A: 1 cell
      shadow of ann from C at 12,0, health 18
      shadow of bob from C at 13,0, health 18
    In transit from A to C: 1 cell
      ann [key gem] at 12,0, health 18
      bob [axe] at 13,0, health 18
    Server B: 1 cell
      shadow of ann from A at 12,0, health 18
      shadow of bob from A at 13,0, health 18
    Server C (down): 0 cells

    """

  check_run(world, 30, stdout, "--delay 3 --loss 30 --duplication 20 --crashes 2 --seed 4")
}

test "a route whose way back to its start runs into water is a mistake" with scenarios {
  world = """
    terrain .....
    terrain ..~..
    terrain .....
    cell 5 by 3
    owners A
    character ann at 0,1
    route ann 0,1 2,0 4,1 repeat
    """

  stderr = "borders: lap.world:7: the way to 0,1 runs into water at 2,1\n"
  with_worlds([("lap.world", world)], () => {
    expect run_command("lap.world") == CommandResult { exit_code: 1, stderr }
  })
}

test "a loss of over 100 percent is refused by its option's name" with scenarios {
  with_worlds([("loss.world", "terrain ..\nowners AB\n")], () => {
    result = run_command("loss.world --loss 101")
    expect result.exit_code == 2 and result.stdout.is_empty() and result.stderr.contains("--loss")
  })
}
