import ./period { Millis }

fn grouped(alarms: Alarms, from: Millis = 0, to: Millis = 100_000) -> List<Text> {
  floods_in(alarms, Period { from, to })
    .map(flood => flood.occurrences.map(i => alarms.occurrences[i].code).join(""))
}

test "a flood ends after five quiet seconds, and at the edge of the period" {
  var alarms = Alarms(1)
  for (code, at) in [("A", 0), ("B", 5_000), ("C", 10_000), ("D", 15_001)] {
    alarms.raise(code, at)
  }

  expect grouped(alarms) == ["ABC", "D"]
  expect grouped(alarms, 5_000, 15_001) == ["BC"]
}

test "a flickering alarm doesn't join two floods" {
  var alarms = Alarms(1)
  for second in 0..60 {
    alarms.raise("W", second * 1000)
    if second == 20 { alarms.raise("A", 20_100) }
    if second == 40 { alarms.raise("B", 40_100) }
    alarms.clear("W", second * 1000 + 500)
  }

  expect grouped(alarms) == ["W", "A", "B"]
}

test "on a coarse clock, a flood goes on for up to a tick longer" {
  var alarms = Alarms(60_000)
  for (code, at) in [("A", 0), ("B", 64_999), ("C", 129_999)] { alarms.raise(code, at) }
  expect grouped(alarms, to: 200_000) == ["AB", "C"]
}

test "a clearing with no raising is in no flood, and holds none open" {
  var alarms = Alarms(1)
  alarms.raise("A", 0)
  alarms.clear("W", 4_000)
  alarms.raise("B", 8_000)
  expect grouped(alarms) == ["A", "B"]
}
