import ./helpers { controllers, run, shadow_names, start }
import ./network { Conditions }
import ./simulation { Simulation }
import ./world_file

test "a character is mirrored up to two tiles past the margin, and no further" {
  x = each(10..20)
  var simulation = start("margin 1\ncharacter ann at {x},2")
  _ = run(edit simulation, 2)
  expect shadow_names(simulation, 'A').has("ann") == (x <= 12)
  expect shadow_names(simulation, 'C').has("ann") == (x >= 17)
  expect shadow_names(simulation, 'B').is_empty()
}

test "a shadow follows its character, a tick behind" {
  var simulation = start("character ann at 10,0 health 7\nroute ann 10,4")
  _ = run(edit simulation, 3)
  [sighting] = simulation.cluster.servers['A'].shadows() else panic("expected one shadow")
  expect sighting.server == 'B'
  expect sighting.shadow == Shadow { name: "ann", at: Tile { x: 10, y: 2 }, health: 7 }
}

test "both servers see a character at every tick of its crossing" {
  var simulation = start("character ann at 9,2\nroute ann wait 1 13,2")
  _ = simulation.tick()
  for _ in 0..10 {
    _ = simulation.tick()
    for server in ['A', 'B'] {
      is_controlled = controllers(simulation, "ann") == [server]
      expect shadow_names(simulation, server).has("ann") != is_controlled
    }
  }
}

test "shadows fade while their server is down, and come back with it" {
  var simulation = start("character ann at 10,2\ncrash B at 3 for 10")
  _ = run(edit simulation, 12)
  expect shadow_names(simulation, 'A').is_empty()
  _ = run(edit simulation, 2)
  expect shadow_names(simulation, 'A') == ["ann"]
}

test "a handover whose receipt is held up doesn't hide newer news of its character" {
  text = """
    terrain ..
    terrain ..
    margin 0
    owners AB
    owners CC
    character ann at 0,0
    route ann 1,0 1,1
    cut A B at 2 for 99
    """

  var simulation = Simulation.new(world_file.parse(text), Conditions {}, 1)
  _ = run(edit simulation, 10)
  expect controllers(simulation, "ann") == ['C']
  [sighting] = simulation.cluster.servers['A'].shadows() else panic("expected one shadow")
  expect sighting.server == 'C' and sighting.shadow.at == Tile { x: 1, y: 1 }
}

test "a third server doesn't lose sight of a character who crosses beside it" {
  text = """
    terrain ......
    terrain ......
    cell 3 by 1
    margin 1
    owners AB
    owners CC
    character ann at 2,0
    route ann wait 3 5,0
    """

  var simulation = Simulation.new(world_file.parse(text), Conditions {}, 1)
  _ = simulation.tick()
  for _ in 0..10 {
    _ = simulation.tick()
    expect shadow_names(simulation, 'C') == ["ann"]
  }
}
