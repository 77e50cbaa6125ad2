import ./helpers { character, controllers, handovers, lines, rough, run, start }

const long_walk: Str = "character ann at 8,2 carrying coin coin key\nroute ann 29,2"

test "a walk across the map is logged, and loses no tick on a quick network" {
  var simulation = start(long_walk)
  expect lines(run(edit simulation, 21)) == [
    "2 A  ann steps over a border to 10,2",
    "4 A  hands ann [coin coin key] to B: past the margin",
    "5 B  takes ann [coin coin key] from A",
    "12 B  ann steps over a border to 20,2",
    "14 B  hands ann [coin coin key] to C: past the margin",
    "15 C  takes ann [coin coin key] from B",
  ]
  expect character(simulation, "ann").at.x == 29
}

test "a walker arrives with its inventory over a rough network" {
  var simulation = start(long_walk, rough, each(0..20))
  for _ in 0..100 {
    _ = simulation.tick()
    expect controllers(simulation, "ann").size <= 1
  }

  expect controllers(simulation, "ann") == ['C']
  expect character(simulation, "ann").inventory == ["coin", "coin", "key"]
}

test "pacing within the margin causes no handover, from either side" {
  margin = each(1..5)
  pacer = "character ann at {each(9, 10)},2\nroute ann {10 - margin},0 {9 + margin},4 repeat"
  var simulation = start("margin {margin}\n{pacer}", each(Conditions {}, rough))
  expect handovers(run(edit simulation, 100)) == 0
}

test "one step past the margin causes one handover, and pacing then causes no more" {
  var simulation = start("character ann at 9,2\nroute ann 12,2 8,2 repeat")
  expect handovers(run(edit simulation, 100)) == 1
}

test "with no margin, each step over a border is a handover" {
  var simulation = start("margin 0\ncharacter ann at 9,2\nroute ann 10,2 wait 1 9,2")
  expect handovers(run(edit simulation, 10)) == 2
  expect controllers(simulation, "ann") == ['A']
}
