import ./helpers { character, controllers, handovers, lines, rough, run, shadow_names, start }
import ./network { Conditions }

test "a character picks up what it's told to, from its own tile" {
  items = "item gem at 1,1\nitem key at 1,1\nitem key at 2,1"
  var simulation = start("{items}\ncharacter ann at 1,1 carrying map\nroute ann take key take key")
  expect lines(run(edit simulation, 5)) == ["1 A  ann picks up key", "2 A  ann finds no key"]
  expect character(simulation, "ann").inventory == ["map", "key"]
}

test "a pickup across the border is done by the cell's owner, after a handover" {
  var simulation = start("item gem at 10,2\ncharacter ann at 9,2\nroute ann 10,2 take gem")
  expect lines(run(edit simulation, 5))[1..] == [
    "1 A  hands ann [] to B: to pick something up",
    "2 B  takes ann [] from A",
    "2 B  ann picks up gem",
  ]
}

test "a shadow that stands on an item doesn't pick it up" {
  walker = "character ann at 9,2\nroute ann 10,2 wait 2 take gem"
  var simulation = start("item gem at 10,2\n{walker}\ncut A B at 3 for 9")
  log = run(edit simulation, 6)
  expect shadow_names(simulation, 'B') == ["ann"]
  expect not log.any(entry => entry.event is :picked_up(_, _))

  _ = run(edit simulation, 9)
  expect controllers(simulation, "ann") == ['B']
  expect character(simulation, "ann").inventory == ["gem"]
}

test "when characters on two servers race for an item, one gets it" {
  script = """
    item gem at 10,2
    character ann at 9,2
    character bob at 11,2
    route ann 10,2 take gem
    route bob 10,2 wait {each(1..4)} take gem
    """

  var simulation = start(script, each(Conditions {}, rough), each(0..5))
  _ = run(edit simulation, 100)
  expect character(simulation, "ann").inventory + character(simulation, "bob").inventory == ["gem"]
}

test "late packets don't slow down a patrol with nothing left to take" {
  items = "item herb at 9,2\nitem herb at 10,2"
  patrol = "character ann at 9,2\nroute ann take herb 10,2 take herb 9,2 repeat"
  var simulation = start("{items}\n{patrol}", Conditions { max_delay: 4 }, each(0..10))
  _ = run(edit simulation, 20)
  log = run(edit simulation, 80)
  expect handovers(log) == 0
  expect log.count(entry => entry.event is :found_nothing(_, _)) == 40
}

test "a take that finds nothing doesn't move the fight that its character is in" {
  script = """
    character ann at 9,2
    character bob at 8,2
    route ann wait 2 10,2 take herb
    fight bob ann at 1 for 9 running
    """

  var simulation = start(script)
  log = run(edit simulation, 12)
  expect handovers(log) == 0 and lines(log).has("4 A  ann finds no herb")
}

test "a take in tick 1 has no news to go by, and is handed over" {
  var simulation = start("character ann at 9,2\nroute ann 10,2 take herb")
  expect lines(run(edit simulation, 5))[1..] == [
    "1 A  hands ann [] to B: to pick something up",
    "2 B  takes ann [] from A",
    "2 B  ann finds no herb",
  ]
}

// B restarts in tick 7, and sends its news before it has heard from A again.
test "a patrol with nothing to take isn't handed over when its neighbor restarts" {
  patrol = "character ann at 9,2\nroute ann wait {each(1..5)} 10,2 take herb 9,2 repeat"
  var simulation = start("{patrol}\ncrash B at 5 for 2\ncut A B at 6 for 1")
  expect handovers(run(edit simulation, 30)) == 0
}

test "a take waits while the owner is silent, and then goes by its news" {
  walker = "character ann at 9,2\nroute ann wait 9 10,2 take herb"
  var simulation = start("{walker}\ncut A B at 2 for 18")
  expect lines(run(edit simulation, 30))
    == ["10 A  ann steps over a border to 10,2", "21 A  ann finds no herb"]
}

test "a take past the margin still brings along a fighter who's within it" {
  script = """
    character ann at 9,2
    character bob at 8,2
    route ann wait 1 12,2 take herb
    route bob wait 1 11,2
    fight bob ann at 1 for 9 running
    """

  var simulation = start(script)
  expect lines(run(edit simulation, 4)).has("4 A  hands ann [], bob [] to B: to pick something up")
}

test "someone who arrives just before an item appears across the border isn't handed over early" {
  walker = "character ann at 9,2\nroute ann wait 3 10,2 take herb"
  var simulation = start("item herb at 10,2 from 5\n{walker}")
  expect lines(run(edit simulation, 9)) == [
    "4 A  ann steps over a border to 10,2",
    "5 A  hands ann [] to B: to pick something up",
    "6 B  takes ann [] from A",
    "6 B  ann picks up herb",
  ]
}

test "news from before an item appeared doesn't rule it out afterward" {
  walker = "character ann at 9,2\nroute ann wait 2 10,2 take herb take herb"
  fault = each("cut A B at 3 for 6", "crash B at 3 for 7")
  var simulation = start("item herb at 10,2 from 5\n{walker}\n{fault}")
  expect lines(run(edit simulation, 12)).filter(line => line.contains("ann"))[1..] == [
    "4 A  ann finds no herb",
    "5 A  hands ann [] to B: to pick something up",
    "10 B  takes ann [] from A",
    "10 B  ann picks up herb",
  ]
}

test "once one item has gone, news goes by the tick of the next on its tile" {
  script = """
    item herb at 10,2 from 20
    item herb at 10,2 from 6
    item herb at 10,2
    character ann at 9,2
    character bob at 10,2
    route ann wait 2 10,2 take herb repeat
    route bob take herb
    """

  var simulation = start(script)
  expect lines(run(edit simulation, 8)) == [
    "1 B  bob picks up herb",
    "3 A  ann steps over a border to 10,2",
    "4 A  ann finds no herb",
    "7 A  hands ann [] to B: to pick something up",
    "8 B  takes ann [] from A",
    "8 B  ann picks up herb",
  ]
}
