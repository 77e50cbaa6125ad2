import server/scenarios
import ./helpers { lines, run }
import ./main { check_run }
import ./network { Conditions }
import ./simulation { Simulation }
import ./world_file

// Each cell is four tiles wide and four high. A silent server's disk is tried after two ticks.
fn start_blocks(owners: [Str], script: Str) -> Simulation {
  terrain = "terrain {"....".repeat(owners[0].size)}\n".repeat(4 * owners.size)
  rows = owners.map(row => "owners {row}\n").join("")
  world = world_file.parse("{terrain}cell 4 by 4\n{rows}takeover after 2\n{script}")
  Simulation.new(world, Conditions {}, 1)
}

fn gifts(edit simulation: Simulation, ticks: Int) -> List<Text> {
  lines(run(edit simulation, ticks)).filter(line => line.contains("  hands "))
}

test "cells go back together, row by row, with their items" {
  script = "item gem at 9,1\ncharacter bob at 9,1\nroute bob wait 9 take gem\ncrash B at 2 for 5"
  var simulation = start_blocks(["ABB", "BBA"], script)
  cargo = "cell 1,0, cell 2,0, cell 0,1, cell 1,1, bob []"
  expect lines(run(edit simulation, 20)) == [
    "2 B  crashes",
    "4 A  takes over {cargo} from B",
    "7 B  restarts",
    "8 A  hands {cargo} to B: it is back",
    "9 B  takes {cargo} from A",
    "12 B  bob picks up gem",
  ]
}

// Bob steps from cell 1,0 onto C's ground, and walks on to the margins of cell 1,1 and of A's
// own cell 1,2. Neither of B's cells would take him along by itself.
test "cells that go back together count as one cell for who goes along" {
  bob = "character bob at 7,0\nroute bob 8,0 8,7"
  var simulation = start_blocks(["ABC", "ABC", "AAC"], "margin 1\n{bob}\ncrash B at 2 for 12")
  expect gifts(edit simulation, 30) == ["15 A  hands cell 1,0, cell 1,1, bob [] to B: it is back"]
}

const border_fight: Str = """
  character bob at 7,0
  character cy at 8,0
  fight cy bob at 5 for 9
  crash B at 2 for 5
  crash C at 2 for 5
  """

test "a fight that's due to two servers goes to the earlier one" {
  var simulation = start_blocks(["ACB"], border_fight)
  expect gifts(edit simulation, 9) == [
    "8 A  hands cell 2,0, bob [], cy [] to B: it is back",
    "8 A  hands cell 1,0 to C: it is back",
  ]
}

test "cells that wait for an earlier parcel's receipt hold no others up" {
  var simulation = start_blocks(["ACB"], border_fight)
  _ = run(edit simulation, 7)
  var peers = Peers.new(), ledger = copy simulation.cluster.servers['A'].ledger
  for flight in simulation.cluster.flights {
    if flight.packet.to == 'A' { peers.hear(flight.packet.from, flight.packet.news, 8) }
  }

  _ = ledger.send('B', Selection {}, 7)
  view = View { me: 'A', now: 8, rules: simulation.world.rules, peers, redrawn_at: 4 }
  expect returns(ledger, [["bob", "cy"]], view).map(each => (each.to, each.selection.names.size))
    == [('C', 2)]
}

// A has nobody to spread its crowd to until B is back, which may be ten ticks after the takeover.
test "giving back doesn't wait for a redraw's ten ticks, and starts them afresh" {
  down = each(4, 30)
  crowd = "crowd 1\ncharacter amy at 0,0\ncharacter ann at 0,0\ncharacter art at 5,0"
  var simulation = start_blocks(["AAB"], "{crowd}\ncrash B at 1 for {down}")
  _ = run(edit simulation, 3)
  expect gifts(edit simulation, 60) == [
    "{down + 2} A  hands cell 2,0 to B: it is back",
    "{down + 12} A  hands cell 1,0, art [] to B: to spread a crowd",
  ]
}

// C takes B's cell from A's disk in tick 6, and hears from B in every tick from then on.
test "only news from after the last takeover counts" {
  var simulation =
    start_blocks(["ABC"], "crash B at 1 for 4\ncut A C at 4 for 9\ncrash A at 6 for 99")
  expect gifts(edit simulation, 20) == ["8 C  hands cell 1,0 to B: it is back"]
}

test "a cell that's taken over on its way back is still owed" {
  var simulation = start_blocks(["AB"], "crash B at 1 for 4\ncrash B at 7 for 5")
  expect gifts(edit simulation, 20)
    == ["6 A  hands cell 1,0 to B: it is back", "13 A  hands cell 1,0 to B: it is back"]
}

test "a cell that's taken over on its way to spread a crowd isn't owed" {
  crowd = "crowd 1\ncharacter ann at 0,0\ncharacter art at 5,0"
  var simulation = start_blocks(["AAB"], "{crowd}\ncrash B at 2 for 5")
  expect lines(run(edit simulation, 9))[2..5] == [
    "4 A  takes over cell 1,0, cell 2,0, art [] from B",
    "7 B  restarts",
    "8 A  hands cell 2,0 to B: it is back",
  ]
}

test "a parcel for a downed server is taken over with its cell, and both go back" with scenarios {
  world = """
    terrain .....~~.....
    terrain ============
    terrain .....~~.....
    cell 6 by 3
    owners AB
    takeover after 3
    item gem at 9,1
    character ann at 4,1 carrying key
    route ann 9,1 take gem 11,0
    crash B at 5 for 9
    """

  stdout = """
       2 A  ann steps over a border to 6,1
       4 A  hands ann [key] to B: past the margin
       5 B  crashes
       8 A  takes over cell 1,0, ann [key] from B
       9 A  ann picks up gem
      14 B  restarts
      15 A  hands cell 1,0, ann [key gem] to B: it is back
      16 B  takes cell 1,0, ann [key gem] from A

    Tick 17
    +A-----+B-----+
    |.....~|~....a|
    |======|======|
    |.....~|~.....|
    +------+------+
    Server A: 1 cell
    Server B: 1 cell
      ann [key gem] at 11,0, health 20

    """

  check_run(world, 17, stdout)
}

test "a cell that's taken over twice goes back to its first server" with scenarios {
  world = """
    terrain ..................
    cell 6 by 1
    owners ABC
    takeover after 2
    character ann at 1,0 carrying key
    character bob at 8,0 carrying coin
    crash B at 2 for 12
    crash A at 6 for 12
    crash C at 5 for 4
    """

  stdout = """
       2 B  crashes
       4 A  takes over cell 1,0, bob [coin] from B
       5 C  crashes
       6 A  crashes
       9 C  restarts
      11 C  takes over cell 0,0, cell 1,0, ann [key], bob [coin] from A
      14 B  restarts
      15 C  hands cell 1,0, bob [coin] to B: it is back
      16 B  takes cell 1,0, bob [coin] from C
      18 A  restarts
      19 C  hands cell 0,0, ann [key] to A: it is back
      20 A  takes cell 0,0, ann [key] from C

    Tick 21
    +A-----+B-----+C-----+
    |.a....|..b...|......|
    +------+------+------+
    Server A: 1 cell
      ann [key] at 1,0, health 20
    Server B: 1 cell
      bob [coin] at 8,0, health 20
    Server C: 1 cell
      shadow of bob from B at 8,0, health 20

    """

  check_run(world, 21, stdout)
}

test "a cell goes back with a whole fight, and with a pacer who has just left it" with scenarios {
  world = """
    terrain ..................
    terrain ..................
    cell 6 by 2
    owners ABC
    takeover after 1
    character dax at 5,0 carrying sword
    character eve at 6,0 carrying axe
    fight dax eve at 4 for 8
    character guard at 11,1 carrying pike
    route guard wait 3 13,1 wait 6 11,1 repeat
    character ida at 5,1
    crash B at 2 for 5
    """

  stdout = """
       2 B  crashes
       3 A  takes over cell 1,0, eve [axe], guard [pike] from B
       4 A  dax attacks eve
       5 A  guard steps over a border to 12,1
       7 B  restarts
       8 A  hands cell 1,0, dax [sword], eve [axe], guard [pike] to B: it is back
       9 B  takes cell 1,0, dax [sword], eve [axe], guard [pike] from A
      11 B  dax stops attacking eve
      14 B  guard steps over a border to 11,1

    Tick 14
    +A-----+B-----+C-----+
    |.....d|e.....|......|
    |.....i|.....g|......|
    +------+------+------+
    Server A: 1 cell
      ida [] at 5,1, health 20
      shadow of dax from B at 5,0, health 12
      shadow of eve from B at 6,0, health 12
    Server B: 1 cell
      dax [sword] at 5,0, health 12
      eve [axe] at 6,0, health 12
      guard [pike] at 11,1, health 20
      shadow of ida from A at 5,1, health 20
    Server C: 1 cell
      shadow of guard from B at 12,1, health 20

    """

  check_run(world, 14, stdout)
}

test "a cell that's owed is still given back after it has gone to spread a crowd" with scenarios {
  world = """
    terrain ........................
    cell 6 by 1
    owners ABBC
    crowd 2
    takeover after 2
    character ann at 1,0
    character amy at 2,0
    character bob at 15,0 carrying coin
    crash B at 2 for 16
    """

  stdout = """
       2 B  crashes
       4 A  takes over cell 1,0, cell 2,0, bob [coin] from B
      14 A  hands cell 2,0, bob [coin] to C: to spread a crowd
      15 C  takes cell 2,0, bob [coin] from A
      18 B  restarts
      19 A  hands cell 1,0 to B: it is back
      19 C  hands cell 2,0, bob [coin] to B: it is back
      20 B  takes cell 1,0 from A
      20 B  takes cell 2,0, bob [coin] from C

    Tick 22
    +A-----+B-----+B-----+C-----+
    |.aa...|...... ...b..|......|
    +------+------+------+------+
    Server A: 1 cell
      amy [] at 2,0, health 20
      ann [] at 1,0, health 20
    Server B: 2 cells
      bob [coin] at 15,0, health 20
      shadow of amy from A at 2,0, health 20
    Server C: 1 cell
      shadow of bob from B at 15,0, health 20

    """

  check_run(world, 22, stdout)
}

test "two cells go back in one turn, and a fight across them goes to the earlier server"
    with scenarios {
  world = """
    terrain ............
    cell 4 by 1
    owners ACB
    takeover after 2
    character bob at 7,0
    character cy at 8,0
    fight cy bob at 5 for 6
    crash B at 2 for 5
    crash C at 2 for 5
    """

  stdout = """
       2 B  crashes
       2 C  crashes
       4 A  takes over cell 2,0, cy [] from B
       4 A  takes over cell 1,0, bob [] from C
       5 A  cy attacks bob
       7 B  restarts
       7 C  restarts
       8 A  hands cell 2,0, bob [], cy [] to B: it is back
       8 A  hands cell 1,0 to C: it is back
       9 B  takes cell 2,0, bob [], cy [] from A
       9 C  takes cell 1,0 from A
      10 B  cy stops attacking bob

    Tick 12
    +A---+C---+B---+
    |....|...b|c...|
    +----+----+----+
    Server A: 1 cell
      shadow of bob from B at 7,0, health 14
    Server B: 1 cell
      bob [] at 7,0, health 14
      cy [] at 8,0, health 14
    Server C: 1 cell
      shadow of bob from B at 7,0, health 14
      shadow of cy from B at 8,0, health 14

    """

  check_run(world, 12, stdout)
}
