import server/scenarios
import ./helpers { character, controllers, lines, run, shadow_names, start }
import ./main { check_run }
import ./network { Conditions }
import ./simulation { Simulation }
import ./world { ServerId }

const long_walk: Str = "character ann at 8,2 carrying key\nroute ann 29,2"

test "whoever is taken over loses just the ticks of the wait" {
  ticks = each(1..9)
  walker = "character bob at 10,2 carrying axe\nroute bob 19,2"
  var simulation = start("takeover after {ticks}\n{walker}\ncrash B at 3 for 99")
  expect lines(run(edit simulation, ticks + 3))
    == ["3 B  crashes", "{3 + ticks} A  takes over cell 1,0, bob [axe] from B"]
  expect character(simulation, "bob").at.x == 13
}

test "a server that's only cut off is never taken over" {
  var simulation = start("takeover after 1\ncut A B at 1 for 99\ncut B C at 1 for 99")
  expect run(edit simulation, 120).is_empty()
}

test "a takeover drops that peer's shadows at once, even if it gains nothing" {
  var simulation = start("takeover after 2\ncharacter bob at 19,2\ncrash B at 3 for 99")
  _ = run(edit simulation, 4)
  expect simulation.cluster.servers['C'].shadows().map(each => each.server) == ['B']
  expect lines(run(edit simulation, 1)) == ["5 A  takes over cell 1,0, bob [] from B"]
  expect shadow_names(simulation, 'C').is_empty()
}

test "a parcel that was accepted isn't taken again, though its receipt never came" {
  var simulation = start("takeover after 2\n{long_walk}\ncut A B at 5 for 9\ncrash B at 6 for 99")
  expect lines(run(edit simulation, 7))[1..] == [
    "4 A  hands ann [key] to B: past the margin",
    "5 B  takes ann [key] from A",
    "6 B  crashes",
    "7 A  takes over cell 1,0, ann [key] from B",
  ]
  expect character(simulation, "ann").at.x == 14
}

test "what's in transit between two downed servers waits until one is back" {
  faults = "crash A at 5 for 10\ncrash B at 5 for 99"
  var simulation = start("takeover after 2\n{long_walk}\n{faults}")
  log = lines(run(edit simulation, 17)).filter(line => line.contains("takes over"))
  expect log == [
    "7 C  takes over cell 0,0 from A",
    "7 C  takes over cell 1,0 from B",
    "17 A  takes over ann [key] from B",
  ]
}

test "a late copy of a parcel that was taken changes nothing, whichever end was down" {
  faults = "crash {each("A", "B")} at {each(5..20)} for 3"
  conditions = Conditions { max_delay: 12, duplication: 100 }
  var simulation = start("takeover after 1\n{long_walk}\n{faults}", conditions, each(0..5))
  for _ in 0..80 {
    _ = simulation.tick()
    expect controllers(simulation, "ann").size <= 1
  }

  expect character(simulation, "ann").inventory == ["key"]
}

fn debts_of(simulation: Simulation, id: ServerId) -> List<Text> {
  debts = simulation.cluster.servers[id].ledger.holdings.debts
  expect Set.of(debts.creditors.keys()) == Set.of(debts.by_cell.map((_, debt) => debt.to))
  debts.by_cell.map((cell, debt) => "{cell} to {debt.to} since {debt.taken_at}").sorted()
}

test "a cell stays owed to its first server through a second takeover" {
  var simulation = start("takeover after 2\ncrash B at 2 for 99\ncrash A at 6 for 99")
  _ = run(edit simulation, 7)
  expect debts_of(simulation, 'A') == ["cell 1,0 to B since 4"]

  _ = run(edit simulation, 1)
  expect debts_of(simulation, 'A').is_empty()
  expect debts_of(simulation, 'C') == ["cell 0,0 to A since 8", "cell 1,0 to B since 8"]
}

test "a server that takes its own cell over again owes it to nobody" {
  faults = "crash B at 2 for 4\ncrash A at 6 for 99\ncrash C at 1 for 99"
  var simulation = start("takeover after 2\n{faults}")
  _ = run(edit simulation, 8)
  expect debts_of(simulation, 'B') == ["cell 0,0 to A since 8", "cell 2,0 to C since 8"]
}

test "a debt goes with a cell that's given to spread a crowd" {
  crowd = "crowd 1\ncharacter ann at 1,2\ncharacter amy at 1,2\ncharacter bob at 15,2"
  var simulation = start("takeover after 2\n{crowd}\ncrash B at 2 for 99")
  expect lines(run(edit simulation, 15))[2..] == [
    "14 A  hands cell 1,0, bob [] to C: to spread a crowd",
    "15 C  takes cell 1,0, bob [] from A",
  ]
  expect debts_of(simulation, 'A').is_empty()
  expect debts_of(simulation, 'C') == ["cell 1,0 to B since 4"]
}

test "a silent server is only taken over once it's down" with scenarios {
  world = """
    terrain ............
    cell 6 by 1
    owners AB
    takeover after 3
    character bob at 9,0 carrying axe
    route bob 11,0 9,0 repeat
    crash B at 2 for 3
    cut A B at 8 for 20
    crash B at 18 for 20
    """

  stdout = """
       2 B  crashes
       5 B  restarts
      18 B  crashes
      18 A  takes over cell 1,0, bob [axe] from B

    Tick 20
    +A-----+A-----+
    |...... ....b.|
    +------+------+
    Server A: 2 cells
      bob [axe] at 10,0, health 20
    Server B (down): 0 cells

    """

  check_run(world, 20, stdout)
}

test "the first to try gets the disk, and the other gets its own parcel back" with scenarios {
  world = """
    terrain ..................
    terrain ..................
    cell 6 by 1
    owners ABC
    owners ABC
    takeover after 2
    character dax at 8,0 health 9 carrying sword
    character eve at 9,1 carrying axe
    fight eve dax at 2 for 6
    character cy at 12,0 carrying map
    route cy 7,0
    crash B at 4 for 100
    """

  stdout = """
       1 C  cy steps over a border to 11,0
       2 B  eve attacks dax
       3 C  hands cy [map] to B: past the margin
       4 B  crashes
       6 A  takes over cell 1,0, cell 1,1, dax [sword], eve [axe] from B
       6 C  takes over cy [map] from B
       7 C  hands cy [map] to A: past the margin
       8 A  takes cy [map] from C
       9 A  eve stops attacking dax

    Tick 11
    +A-----+A-----+C-----+
    |...... .cd...|......|
    +A     +A     +C     +
    |...... ...e..|......|
    +------+------+------+
    Server A: 4 cells
      cy [map] at 7,0, health 20
      dax [sword] at 8,0, health 3
      eve [axe] at 9,1, health 14
    Server B (down): 0 cells
    Server C: 2 cells
      shadow of dax from A at 8,0, health 3
      shadow of eve from A at 9,1, health 14

    """

  check_run(world, 11, stdout)
}

test "only the parcel that wasn't accepted is taken over" with scenarios {
  world = """
    terrain ..................
    cell 6 by 1
    owners ABC
    takeover after 4
    character ann at 6,0 carrying key
    route ann 0,0
    character bob at 11,0 carrying coin
    route bob 17,0
    cut A B at 4 for 3
    cut B C at 3 for 4
    crash B at 6 for 8
    """

  stdout = """
       1 B  ann steps over a border to 5,0
       1 B  bob steps over a border to 12,0
       3 B  hands ann [key] to A: past the margin
       3 B  hands bob [coin] to C: past the margin
       4 A  takes ann [key] from B
       6 B  crashes
       7 C  takes over cell 1,0, bob [coin] from B
      14 B  restarts
      15 C  hands cell 1,0 to B: it is back
      16 B  takes cell 1,0 from C

    Tick 16
    +A-----+B-----+C-----+
    |a.....|......|.....b|
    +------+------+------+
    Server A: 1 cell
      ann [key] at 0,0, health 20
    Server B: 1 cell
    Server C: 1 cell
      bob [coin] at 17,0, health 20

    """

  check_run(world, 16, stdout)
}
