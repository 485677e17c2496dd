fn stop(at: Millis) -> Switch { Switch { at, is_stop: true } }
fn run(at: Millis) -> Switch { Switch { at, is_stop: false } }

fn spans(switches: [Switch], halt_ms: HaltMs = 5_000) -> List<(Int, Int?)> {
  stoppages_of(switches, halt_ms).map(it => (it.start, it.end))
}

test "a stoppage lasts from the first stop to the next start" {
  expect spans([]).is_empty() and spans([run(0), run(5)]).is_empty()
  expect spans([run(0), stop(10), stop(20), run(30), run(40), stop(50)]) == [(10, 30), (50, none)]
  expect spans([stop(10), run(10), stop(10), run(20)]) == [(10, 10), (10, 20)]
}

test "a run that's no longer than the halt has no normal production" {
  found = stoppages_of(
    [run(0), stop(60_000), run(90_000), stop(95_000), run(99_000), stop(104_001)],
    5_000,
  )
  expect found.map(it => it.halt_start) == [55_000, 90_000, 99_001]
  expect found.map(it => it.normal_until) == [55_000, 55_000, 99_001]
}

test "a stoppage is in each period that it takes time from, or starts in" {
  period = Period { from: 10, to: 20 }
  found = stoppages_of([stop(0), run(10), stop(10), run(10), stop(19), run(20), stop(20)], 5_000)
  expect found.map(it => it.is_in(period)) == [false, true, true, false]
}

test "the halt changes no stoppage's start or end" (steps: List<(u16, Bool)>, halt_ms: HaltMs) {
  var switches = List<Switch>()
  for (gap, is_stop) in steps {
    switches.push(Switch { at: (switches.last()?.at else 0) + gap, is_stop })
  }

  expect spans(switches, halt_ms) == spans(switches)
}
