import ./stoppages { stoppages_of, Switch }

const hour = 3_600_000

// Surveys the first ten hours of a machine whose one code is up, and which is stopped, in these
// spans.
fn reasons(up: [(Int, Int)], stopped: [(Int, Int)] = []) -> List<Reason> {
  var alarms = Alarms(1), switches = List<Switch>(), survey = Survey()
  for (raised, cleared) in up {
    alarms.raise("A", raised)
    alarms.clear("A", cleared)
  }

  for (start, end) in stopped {
    switches.append([Switch { at: start, is_stop: true }, Switch { at: end, is_stop: false }])
  }

  survey.add("m1", alarms, stoppages_of(switches, 5_000), Period { from: 0, to: 10 * hour })
  survey.nuisances().flat_map(it => it.reasons)
}

fn pulses(count: Size, every_ms: Int) -> List<(Int, Int)> {
  List.filled_by(count, i => (i * every_ms, i * every_ms + 100))
}

test "a code flickers if it came straight back ten times, and as often as it occurred" {
  expect reasons(pulses(10, 1000)) == []
  expect reasons(pulses(11, 1000)) == [:flickering]

  rare = pulses(11, 1000) + pulses(11, 60_000)[1..]
  expect reasons(rare, stopped: [(0, hour)]) == []
  expect reasons(rare[..20], stopped: [(0, hour)]) == [:flickering]
}

test "a code is harmless if the machine ran on for two minutes ten times, and nine times in ten" {
  expect reasons(pulses(9, 60_000)) == []
  expect reasons(pulses(10, 60_000)) == [:harmless]
  expect reasons(pulses(10, 60_000), stopped: [(660_000, 670_000)]) == []
  expect reasons(pulses(10, 60_000), stopped: [(660_001, 670_000)]) == [:harmless]
  expect reasons(pulses(20, 60_000), stopped: [(65_000, 120_000)]) == [:harmless]
  expect reasons(pulses(20, 60_000), stopped: [(120_000, 120_000)]) == []
}

test "an occurrence that's too late for its stoppage counts neither for nor against its code" {
  expect reasons(pulses(20, 60_000), stopped: [(60_000, 600_000)]) == []
  expect reasons(pulses(30, 60_000), stopped: [(60_000, 600_000)]) == [:harmless]
  expect reasons(pulses(20, 60_000), stopped: [(0, 600_000)]) == [:harmless]
  expect reasons(pulses(20, 60_000), stopped: [(0, 600_001)]) == []
  expect reasons(pulses(20, 60_000), stopped: [(57_999, 600_000)]) == [:harmless]
  expect reasons(pulses(20, 60_000), stopped: [(58_000, 600_000)]) == []
}

test "a code is standing if it stayed up through an hour of the period's production" {
  expect reasons([(-hour, hour)]) == [:standing]
  expect reasons([(-hour, hour - 1)]) == []
  expect reasons([(9 * hour + 1, 20 * hour)]) == []
  expect reasons([(0, 3 * hour)], stopped: [(-hour, hour), (2 * hour, 5 * hour)]) == [:standing]
  expect reasons([(0, 3 * hour)], stopped: [(-hour, hour + 1), (2 * hour, 5 * hour)]) == []
}

test "a clearing with no raising is no occurrence" {
  var alarms = Alarms(1), survey = Survey()
  alarms.clear("A", 1_000)
  alarms.raise("A", 2_000)
  survey.add("m1", alarms, [], Period { from: 0, to: hour })
  expect survey.by_code.values()
    is [Conduct { raises: 1, occurrences: 0, in_normal_production: 0, .. }]
}
