import server/scenarios
import ./helpers { character, controllers, handovers, lines, rough, run }
import ./main { check_run }
import ./network { Conditions }
import ./picture
import ./simulation { Simulation }
import ./world_file

// Four cells in a row, each ten tiles wide. Characters a, b, c… stand in the given columns.
fn start_row(
  owners: Str,
  columns: [Int],
  script: Str,
  conditions: Conditions = Conditions {},
  seed: Int = 1,
) -> Simulation {
  var text = "terrain {".".repeat(40)}\ncell 10 by 1\nowners {owners}\n{script}\n"
  for index, x in columns { text.add("character {Char(u8('a') + u8(index))} at {x},0\n") }
  Simulation.new(world_file.parse(text), conditions, seed)
}

test "a crowded server gives a neighbor a cell, with its characters and its items" {
  script = "crowd 3\nitem gem at 15,0\nroute c wait 5 take gem"
  var simulation = start_row("AABC", [1, 2, 15, 16], script)
  expect lines(run(edit simulation, 50)) == [
    "1 A  hands cell 1,0, c [], d [] to B: to spread a crowd",
    "2 B  takes cell 1,0, c [], d [] from A",
    "6 B  c picks up gem",
  ]
}

test "a server at its limit keeps its cells" {
  var simulation = start_row("AABC", [1, 2, 15, 16], "crowd 4")
  expect run(edit simulation, 50).is_empty()
}

test "a crowd in one cell isn't passed around, even as it paces over the border" {
  var simulation = start_row("ABCD", [9, 9, 8], "crowd 1\nroute a 11,0 8,0 repeat")
  expect handovers(run(edit simulation, 50)) == 0
}

test "a fight that straddles two cells goes whole with either" {
  var simulation = start_row("AABC", [1, 1, 9, 10], "crowd 3\nfight c d at 1 for 5")
  expect lines(run(edit simulation, 3))[1..] == [
    "1 A  hands cell 1,0, c [], d [] to B: to spread a crowd",
    "2 B  takes cell 1,0, c [], d [] from A",
  ]
  expect character(simulation, "c").attack is not none
}

test "someone in a cell's margin goes with it, rather than be stranded" {
  var simulation = start_row("AABC", [1, 2, 19], "crowd 2\nroute c 21,0")
  expect handovers(run(edit simulation, 50)) == 1
  expect controllers(simulation, "c") == ['B']
}

test "a cell in transit is drawn with no owner" {
  var simulation = start_row("AAAB", [5, 5, 15, 15, 25, 25], "crowd 2")
  _ = simulation.tick()
  expect picture.draw(simulation).contains("+A---------+A---------+?---------+B---------+")
}

test "a distant server helps if the neighbor is busy" {
  var simulation = start_row("AABC", [5, 15, 25, 25], "crowd 1")
  expect lines(run(edit simulation, 1)) == ["1 A  hands cell 0,0, a [] to C: to spread a crowd"]
}

test "a server gives cells away ten ticks apart" {
  var simulation = start_row("AAAB", [5, 5, 5, 5, 15, 25], "crowd 1")
  ticks = run(edit simulation, 50).filter(entry => entry.server == 'A').map(entry => entry.tick)
  expect ticks == [1, 11]
}

test "a crash doesn't shorten the ten ticks between two redraws" {
  var simulation = start_row("AAAB", [5, 5, 5, 5, 15, 25], "crowd 1\ncrash A at 2 for 1")
  gifts = run(edit simulation, 50).filter(entry => entry.event is :gave(_, _, _))
  expect gifts.map(entry => entry.tick) == [1, 11]
}

test "the redrawing ends with an even spread, over a rough network" {
  var simulation = start_row("AAAB", [5, 5, 5, 5, 15, 15, 25, 25], "crowd 2", rough, each(0..10))
  _ = run(edit simulation, 200)
  expect simulation.cluster.servers.all((_, each) => each.ledger.holdings.characters.size == 4)
  expect handovers(run(edit simulation, 100)) == 0
}

// B's cells are the two on the right. It gives the upper one away while b is a step outside it.
test "a pacer doesn't make two servers pass a cell back and forth" {
  text = """
    cell 4 by 4
    crowd 1
    owners AA
    owners CB
    character a at 6,2
    character b at 3,3
    character c at 3,3
    route b 5,1 3,3 repeat
    """

  world = world_file.parse("terrain ........\n".repeat(8) + text)
  var simulation = Simulation.new(world, Conditions {}, 1)
  _ = run(edit simulation, 100)
  expect handovers(run(edit simulation, 200)) == 0
}

test "a crowd is spread a cell at a time, and an item goes along with its cell" with scenarios {
  world = """
    terrain ....................
    cell 4 by 1
    owners AAABC
    margin 1
    crowd 1
    item gem at 9,0
    character ann at 1,0
    character amy at 1,0
    character art at 2,0
    character bob at 5,0
    character cy at 9,0
    character dee at 14,0
    route cy wait 14 take gem
    """

  stdout = """
       1 A  hands cell 2,0, cy [] to B: to spread a crowd
       2 B  takes cell 2,0, cy [] from A
      11 A  hands cell 1,0, bob [] to B: to spread a crowd
      12 B  takes cell 1,0, bob [] from A
      15 B  cy picks up gem

    Tick 16
    +A---+B---+B---+B---+C---+
    |.2a.|.b.. .c.. ..d.|....|
    +----+----+----+----+----+
    Server A: 1 cell
      amy [] at 1,0, health 20
      ann [] at 1,0, health 20
      art [] at 2,0, health 20
      shadow of bob from B at 5,0, health 20
    Server B: 3 cells
      bob [] at 5,0, health 20
      cy [gem] at 9,0, health 20
      dee [] at 14,0, health 20
      shadow of amy from A at 1,0, health 20
      shadow of ann from A at 1,0, health 20
      shadow of art from A at 2,0, health 20
    Server C: 1 cell
      shadow of dee from B at 14,0, health 20

    """

  check_run(world, 16, stdout)
}

// The fight is listed as a, c, b. The cells of c and b both border B, and suit it equally well.
test "a tie between a fight's cells goes by the order in which its members are listed" {
  text = """
    terrain .......
    owners BAAAAAB
    crowd 3
    character a at 3,0
    character b at 1,0
    character c at 5,0
    character d at 3,0
    character e at 3,0
    character f at 3,0
    fight b a at 1 for 9 running
    fight c a at 1 for 9 running
    """

  var simulation = Simulation.new(world_file.parse(text), Conditions {}, 1)
  expect lines(simulation.tick())[2..]
    == ["1 A  hands cell 5,0, a [], b [], c [] to B: to spread a crowd"]
}
