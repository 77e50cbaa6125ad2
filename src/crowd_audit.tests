// Checks how often borders are redrawn.
import ./events { Entry }
import ./world { ServerId }

// No server spreads a crowd within ten ticks of giving or getting one.
pub fn check_redraws(edit last_redraws: Map<ServerId, Int>, log: [Entry]) {
  for entry in log {
    (:gave(cargo, _, _) | :took(cargo, _) | :took_over(cargo, _)) = entry.event else continue
    if cargo.cells.is_empty() { continue }
    last = last_redraws.put(entry.server, entry.tick) else continue
    if entry.event is :gave(_, _, reason) and reason is not :back { expect entry.tick - last >= 10 }
  }
}
