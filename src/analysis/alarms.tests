fn pulses(resolution_ms: ResolutionMs, spans: [(Millis, Millis)]) -> Alarms {
  var alarms = Alarms(resolution_ms)
  for (raised, cleared) in spans {
    alarms.raise("A", raised)
    alarms.clear("A", cleared)
  }

  alarms
}

test "an alarm that's back within ten seconds is the same occurrence" {
  alarms = pulses(1, [(0, 100), (200, 300), (10_300, 10_400), (20_401, 20_500)])
  expect alarms.occurrences.map(it => it.start) == [0, 20_401]
  expect alarms.raise_counts(Period { from: 0, to: 30_000 }) == [3, 1]
  expect alarms.occurrences[0].cleared == 10_400
  expect alarms.raises_between(200, 20_401).map(it => it.at) == [200, 10_300]
}

test "on a coarse clock, the next tick may be a moment later" {
  expect pulses(60_000, [(0, 0), (60_000, 60_000), (180_000, 180_000)]).occurrences.size == 2
}

test "raising an alarm that's up changes nothing, however much later" {
  var alarms = Alarms(1)
  alarms.raise("A", 0)
  alarms.raise("B", 5)
  alarms.raise("A", 3_600_000)
  expect alarms.occurrences.map(it => it.code) == ["A", "B"]
  expect alarms.raise_counts(Period { from: 0, to: 4_000_000 }) == [1, 1]
}

test "an alarm whose raising was never heard has no known start, even once it flickers" {
  var alarms = Alarms(1)
  alarms.clear("A", 0)
  alarms.raise("A", 50)
  expect alarms.occurrences is [Occurrence { is_start_known: false, cleared: none, .. }]
}

test "a raise is traced back through its flicker" {
  traced = pulses(1, [(0, 100), (10_100, 10_200), (20_201, 20_300)]).traced_between(1, 30_000)
  expect traced.map(it => (it.at, it.since)) == [(10_100, 0), (20_201, 20_201)]
}
