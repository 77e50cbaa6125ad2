import ./helpers { character, controllers, lines, run, shadow_names, start }
import ./network { Conditions }
import ./simulation { Simulation }
import ./world { ServerId }

const long_walk: Str = "character ann at 8,2 carrying key\nroute ann 29,2"

test "whoever is taken over loses just the ticks of the wait" {
  ticks = each(1..9)
  walker = "character bob at 10,2 carrying axe\nroute bob 19,2"
  var simulation = start("takeover after {ticks}\n{walker}\ncrash B at 3 for 99")
  expect lines(run(edit simulation, ticks + 3))
    == ["3 B  crashes", "{3 + ticks} A  takes over cell 1,0, bob [axe] from B"]
  expect character(simulation, "bob").at.x == 13
}

test "a server that's only cut off is never taken over" {
  var simulation = start("takeover after 1\ncut A B at 1 for 99\ncut B C at 1 for 99")
  expect run(edit simulation, 120).is_empty()
}

test "a takeover drops that peer's shadows at once, even if it gains nothing" {
  var simulation = start("takeover after 2\ncharacter bob at 19,2\ncrash B at 3 for 99")
  _ = run(edit simulation, 4)
  expect simulation.cluster.servers['C'].shadows().map(each => each.server) == ['B']
  expect lines(run(edit simulation, 1)) == ["5 A  takes over cell 1,0, bob [] from B"]
  expect shadow_names(simulation, 'C').is_empty()
}

test "a parcel that was accepted isn't taken again, though its receipt never came" {
  var simulation = start("takeover after 2\n{long_walk}\ncut A B at 5 for 9\ncrash B at 6 for 99")
  expect lines(run(edit simulation, 7))[1..] == [
    "4 A  hands ann [key] to B: past the margin",
    "5 B  takes ann [key] from A",
    "6 B  crashes",
    "7 A  takes over cell 1,0, ann [key] from B",
  ]
  expect character(simulation, "ann").at.x == 14
}

test "what's in transit between two downed servers waits until one is back" {
  faults = "crash A at 5 for 10\ncrash B at 5 for 99"
  var simulation = start("takeover after 2\n{long_walk}\n{faults}")
  log = lines(run(edit simulation, 17)).filter(line => line.contains("takes over"))
  expect log == [
    "7 C  takes over cell 0,0 from A",
    "7 C  takes over cell 1,0 from B",
    "17 A  takes over ann [key] from B",
  ]
}

test "a late copy of a parcel that was taken changes nothing, whichever end was down" {
  faults = "crash {each("A", "B")} at {each(5..20)} for 3"
  conditions = Conditions { max_delay: 12, duplication: 100 }
  var simulation = start("takeover after 1\n{long_walk}\n{faults}", conditions, each(0..5))
  for _ in 0..80 {
    _ = simulation.tick()
    expect controllers(simulation, "ann").size <= 1
  }

  expect character(simulation, "ann").inventory == ["key"]
}

fn debts_of(simulation: Simulation, id: ServerId) -> List<Text> {
  debts = simulation.cluster.servers[id].ledger.holdings.debts
  expect Set.of(debts.creditors.keys()) == Set.of(debts.by_cell.map((_, debt) => debt.to))
  debts.by_cell.map((cell, debt) => "{cell} to {debt.to} since {debt.taken_at}").sorted()
}

test "a cell stays owed to its first server through a second takeover" {
  var simulation = start("takeover after 2\ncrash B at 2 for 99\ncrash A at 6 for 99")
  _ = run(edit simulation, 7)
  expect debts_of(simulation, 'A') == ["cell 1,0 to B since 4"]

  _ = run(edit simulation, 1)
  expect debts_of(simulation, 'A').is_empty()
  expect debts_of(simulation, 'C') == ["cell 0,0 to A since 8", "cell 1,0 to B since 8"]
}

test "a server that takes its own cell over again owes it to nobody" {
  faults = "crash B at 2 for 4\ncrash A at 6 for 99\ncrash C at 1 for 99"
  var simulation = start("takeover after 2\n{faults}")
  _ = run(edit simulation, 8)
  expect debts_of(simulation, 'B') == ["cell 0,0 to A since 8", "cell 2,0 to C since 8"]
}

test "a debt goes with a cell that's given to spread a crowd" {
  crowd = "crowd 1\ncharacter ann at 1,2\ncharacter amy at 1,2\ncharacter bob at 15,2"
  var simulation = start("takeover after 2\n{crowd}\ncrash B at 2 for 99")
  expect lines(run(edit simulation, 15))[2..] == [
    "14 A  hands cell 1,0, bob [] to C: to spread a crowd",
    "15 C  takes cell 1,0, bob [] from A",
  ]
  expect debts_of(simulation, 'A').is_empty()
  expect debts_of(simulation, 'C') == ["cell 1,0 to B since 4"]
}
