import ./helpers { character, controllers, handovers, lines, rough, run, start }

const long_walk: Str = "character ann at 8,2 carrying coin coin key\nroute ann 29,2"

test "a walk across the map is logged, and loses no tick on a quick network" {
  var simulation = start(long_walk)
  expect lines(run(edit simulation, 21)) == [
    "2 A  ann steps over a border to 10,2",
    "4 A  hands ann [coin coin key] to B: past the margin",
    "5 B  takes ann [coin coin key] from A",
    "12 B  ann steps over a border to 20,2",
    "14 B  hands ann [coin coin key] to C: past the margin",
    "15 C  takes ann [coin coin key] from B",
  ]
  expect character(simulation, "ann").at.x == 29
}

test "a walker arrives with its inventory over a rough network" {
  var simulation = start(long_walk, rough, each(0..20))
  for _ in 0..200 {
    _ = simulation.tick()
    expect controllers(simulation, "ann").size <= 1
  }

  expect controllers(simulation, "ann") == ['C']
  expect character(simulation, "ann").inventory == ["coin", "coin", "key"]
}

test "pacing within the margin causes no handover, from either side" {
  margin = each(1..5)
  pacer = "character ann at {each(9, 10)},2\nroute ann {10 - margin},0 {9 + margin},4 repeat"
  var simulation = start("margin {margin}\n{pacer}", each(Conditions {}, rough))
  expect handovers(run(edit simulation, 100)) == 0
}

test "one step past the margin causes one handover, and pacing then causes no more" {
  var simulation = start("character ann at 9,2\nroute ann 12,2 8,2 repeat")
  expect handovers(run(edit simulation, 100)) == 1
}

test "with no margin, each step over a border is a handover" {
  var simulation = start("margin 0\ncharacter ann at 9,2\nroute ann 10,2 wait 1 9,2")
  expect handovers(run(edit simulation, 10)) == 2
  expect controllers(simulation, "ann") == ['A']
}

test "a parcel for a server that has just crashed waits until it's back" {
  var simulation = start("{long_walk}\ncrash B at 5 for 10")
  expect lines(run(edit simulation, 15))[1..] == [
    "4 A  hands ann [coin coin key] to B: past the margin",
    "5 B  crashes",
    "15 B  restarts",
    "15 B  takes ann [coin coin key] from A",
  ]
}

test "a sender that crashes with its parcel undelivered sends it again" {
  var simulation = start("{long_walk}\ncut B A at 4 for 1\ncrash A at 5 for 10")
  expect lines(run(edit simulation, 16))[1..] == [
    "4 A  hands ann [coin coin key] to B: past the margin",
    "5 A  crashes",
    "15 A  restarts",
    "16 B  takes ann [coin coin key] from A",
  ]
}

test "a sender that crashes before its receipt comes doesn't make a second character" {
  var simulation = start("{long_walk}\ncrash A at 5 for 20")
  log = run(edit simulation, 40)
  expect log.count(entry => entry.event is :took(_, 'A')) == 1
  expect controllers(simulation, "ann") == ['C']
}

test "whenever each server crashes and a link breaks, the walker arrives once" {
  tick = each(1..18)
  faults = "crash {each("A", "B", "C")} at {tick} for {each(1, 8)}\ncut A B at {each(3..7)} for 2"
  var simulation = start("{long_walk}\n{faults}")
  _ = run(edit simulation, 45)
  expect controllers(simulation, "ann") == ['C']
  expect character(simulation, "ann").inventory == ["coin", "coin", "key"]
}

test "a crash wipes what a server had heard, and crashes that overlap are one" {
  var simulation = start("crash B at 3 for 4\ncrash B at 5 for 4\ncrash B at 6 for 1")
  expect lines(run(edit simulation, 3)) == ["3 B  crashes"]
  expect simulation.cluster.servers['B'].peers.heard.is_empty()
  expect lines(run(edit simulation, 9)) == ["9 B  restarts"]
}

test "a step over a border is logged while the servers on both sides of it are down" {
  walker = "character ann at 8,2\nroute ann wait 9 29,2"
  var simulation = start("{walker}\ncrash B at 1 for 99\ncrash C at 1 for 99")
  expect lines(run(edit simulation, 40))[2..]
    == ["11 A  ann steps over a border to 10,2", "21 A  ann steps over a border to 20,2"]
}
