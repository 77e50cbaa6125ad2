import server/scenarios
import ./helpers { character, controllers, handovers, lines, rough, run, shadow_names, start }
import ./main { check_run }
import ./network { Conditions }
import ./simulation { Simulation }
import ./world_file

const neighbors: Str = "character ann at 9,2\ncharacter bob at 10,2 carrying axe"

test "a fight across a border starts once both are on one server" {
  var simulation = start("{neighbors}\nfight bob ann at 3 for 2")
  expect lines(run(edit simulation, 20)) == [
    "3 B  hands bob [axe] to A: to join a fight",
    "4 A  takes bob [axe] from B",
    "4 A  bob attacks ann",
    "5 A  bob stops attacking ann",
  ]
}

test "the foe crosses for a fight if the attacker's server is the earlier one" {
  var simulation = start("{neighbors}\nfight ann bob at 3 for 2")
  expect lines(run(edit simulation, 20))[..3] == [
    "3 B  hands bob [axe] to A: to join a fight",
    "4 A  takes bob [axe] from B",
    "4 A  ann attacks bob",
  ]
}

test "a shadow in reach takes no damage while its character can't be handed over" {
  var simulation = start("{neighbors}\nfight ann bob at 3 for 2\ncut A B at 2 for 10")
  _ = run(edit simulation, 7)
  expect simulation.cluster.servers['A'].shadows().map(each => each.shadow.health) == [20]
  expect character(simulation, "ann").health == 20 and character(simulation, "bob").health == 20

  _ = run(edit simulation, 13)
  expect character(simulation, "ann").health == 18 and character(simulation, "bob").health == 18
  expect shadow_names(simulation, 'A').is_empty()
}

test "two who attack each other at once don't swap servers" {
  fights = "fight ann bob at 3 for 2\nfight bob ann at 3 for 2"
  var simulation = start("{neighbors}\n{fights}", rough, each(0..20))
  expect handovers(run(edit simulation, 150)) == 1
  expect character(simulation, "ann").health == 16 and character(simulation, "bob").health == 16
}

test "a character who joins a fight across a border brings the fight that it's already in" {
  script = """
    {neighbors}
    character cy at 12,2
    fight cy bob at 1 for 10
    fight ann bob at 3 for 2
    """

  var simulation = start(script)
  expect lines(run(edit simulation, 5))[1] == "3 B  hands bob [axe], cy [] to A: to join a fight"
  expect controllers(simulation, "cy") == ['A']

  // Cy is past A's margin, and goes home once the fight is over.
  expect lines(run(edit simulation, 9)).has("10 A  hands cy [] to B: past the margin")
}

test "a walker is stopped by an ambush from across the border" {
  pair = "character ann at 9,0\ncharacter bob at 19,1\nroute bob 11,1 11,4"
  var simulation = start("{pair}\nfight ann bob at 1 for 3")
  _ = run(edit simulation, 30)
  expect character(simulation, "bob").health == 17 and character(simulation, "bob").at.y == 4
}

// Ann stops at the edge of A's margin, so Bob is past it, and Dan is far from all of A's cells.
test "a fight that reaches past the margin can be joined at its far end" {
  script = """
    character ann at 9,2 health 99
    character bob at 9,2 health 99
    character dan at 15,2
    route ann 11,2
    route bob 13,2
    fight ann bob at 1 for 50 running
    fight dan bob at 10 for 5
    """

  var simulation = start(script)
  expect lines(run(edit simulation, 12)).has("11 A  dan attacks bob")
}

// They pace in step, three tiles apart. Each step takes Bob within two of where Ann has just been.
test "two who are never in reach of each other aren't handed over to fight" {
  script = """
    character ann at 9,3
    character bob at 14,0
    route ann 11,3 11,4 repeat
    route bob 12,0 12,1 repeat
    fight ann bob at 1 for 5
    """

  var simulation = start(script)
  expect handovers(run(edit simulation, 100)) == 0
}

test "an attack across a border catches a foe who would walk off in the tick that it's due" {
  pair = "character ann at 9,2\ncharacter bob at 11,2\nroute bob wait 4 19,2"
  var simulation = start("{pair}\nfight ann bob at 5 for 3")
  expect lines(run(edit simulation, 6)).has("6 A  ann attacks bob")
}

// In tick 12, d sets off to fight f on A, just as A gives f's cell to B.
test "two sides who have passed each other in transit don't go on swapping servers" {
  text = """
    terrain ............
    margin 0
    crowd 2
    owners AABBBBABBBAB
    character a at 11,0
    character b at 8,0
    character c at 11,0
    character d at 5,0
    character e at 6,0 health 999
    character f at 4,0 health 999
    fight b e at 8 for 4
    fight f e at 10 for 999
    fight d f at 11 for 9
    """

  var simulation = Simulation.new(world_file.parse(text), Conditions {}, 1)
  _ = run(edit simulation, 40)
  expect character(simulation, "d").health == 11
  expect handovers(run(edit simulation, 40)) == 0
}

test "a shadow sent in the very tick of a character's last step is recent enough to leave for"
    with scenarios {
  world = """
    terrain ............
    cell 6 by 1
    owners AB
    character ann at 5,0
    character bob at 10,0
    route bob 7,0 wait 20
    fight bob ann at 1 for 2
    """

  stdout = """
       4 B  hands bob [] to A: to join a fight
       5 A  takes bob [] from B
       5 A  bob attacks ann
       6 A  bob stops attacking ann

    Tick 8
    +A-----+B-----+
    |.....a|.b....|
    +------+------+
    Server A: 1 cell
      ann [] at 5,0, health 18
      bob [] at 7,0, health 18
    Server B: 1 cell
      shadow of ann from A at 5,0, health 18
      shadow of bob from A at 7,0, health 18

    """

  check_run(world, 8, stdout)
}
