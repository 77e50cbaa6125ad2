fn fates(conditions: Conditions) -> List<List<Int>> {
  var network = Network.new(conditions, random.new(1))
  List.filled_by(1000, _ => network.arrivals(10))
}

expect fates(Conditions {}).all(ticks => ticks == [11])
expect fates(Conditions { loss: 100 }).all(ticks => ticks.is_empty())
expect fates(Conditions { duplication: 100 }).all(ticks => ticks == [11, 11])
expect 250 <= fates(Conditions { loss: 30 }).count(ticks => ticks.is_empty()) <= 350
expect Set.of(fates(Conditions { max_delay: 3 }).map(ticks => ticks[0])) == Set.of([11, 12, 13])
