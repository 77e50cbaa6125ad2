import ./helpers { character, controllers, handovers, lines, rough, run, start }

test "a fight waits for its time and its foe, and holds both still while it lasts" {
  script = """
    character ann at 0,0
    character bob at 5,0
    route bob 1,0 1,4
    fight ann bob at 2 for 3
    """

  var simulation = start(script)
  expect lines(run(edit simulation, 6)) == ["4 A  ann attacks bob", "6 A  ann stops attacking bob"]
  expect character(simulation, "bob").at.x == 2

  expect run(edit simulation, 20).is_empty()
  expect character(simulation, "bob").at.y == 4
  expect character(simulation, "ann").health == 17 and character(simulation, "bob").health == 17
}

test "the fallen take no more blows, stay where they are, and keep what they carry" {
  script = """
    character ann at 0,0
    character bob at 1,0 health 3 carrying coin
    character cy at 2,0
    route bob 9,0
    fight ann bob at 1 for 9
    fight cy bob at 1 for 9
    fight bob cy at 5 for 9
    """

  var simulation = start(script)
  expect lines(run(edit simulation, 9))[2..]
    == ["2 A  bob falls", "2 A  ann stops attacking bob", "2 A  cy stops attacking bob"]
  bob = character(simulation, "bob")
  expect bob.health == 0 and bob.at.x == 1 and bob.inventory == ["coin"]
  expect character(simulation, "cy").health == 19
}

test "a running fight ends when the foe gets away" {
  pair = "character ann at 0,0\ncharacter bob at 1,0\nroute bob 9,0"
  var simulation = start("{pair}\nfight ann bob at 1 for 9 running")
  expect lines(run(edit simulation, 9)) == ["1 A  ann attacks bob", "3 A  ann stops attacking bob"]
  expect character(simulation, "bob").health == 18
}

// Ann and Cy are out of each other's reach, and are in one fight only through Bob.
const chase: Str = """
  character ann at 4,2 health 50
  character bob at 6,2 health 99
  character cy at 8,2 health 50
  route ann 25,2
  route bob 27,2
  route cy 29,2
  fight ann bob at 1 for 30 running
  fight cy bob at 1 for 30 running
  """

test "a fight crosses as one, when its last member is past the margin" {
  var simulation = start(chase)
  log = run(edit simulation, 9)
  expect handovers(log) == 1
  expect lines(log).last_items(2) == [
    "8 A  hands ann [], bob [], cy [] to B: past the margin",
    "9 B  takes ann [], bob [], cy [] from A",
  ]
}

test "a fight loses and repeats no round as it crosses a rough network" {
  var simulation = start(chase, rough, each(0..20))
  for _ in 0..150 {
    _ = simulation.tick()
    if controllers(simulation, "ann") is [_] and character(simulation, "ann").attack is not none {
      expect controllers(simulation, "bob") == controllers(simulation, "ann")
      expect controllers(simulation, "cy") == controllers(simulation, "ann")
    }
  }

  expect ["ann", "bob", "cy"].map(name => character(simulation, name).health) == [20, 39, 20]
}
