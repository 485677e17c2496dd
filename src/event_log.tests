import ./access
import ./names { Name }
import ./state { ApiKey, State }

// Adds events as this machine, on this day since 1970.
fn post(edit log: EventLog, batch: [Event], day: Int = 0, serial: Name = "m1") -> Int {
  var state = State {}
  state.keys.insert("k1", ApiKey { hash: "", holder: :machine(serial), label: "a key" })
  tx = saved_state.fake_tx("k1", Moment.epoch() + 24h * day)
  log.add(access.reporter_for(state, tx, serial), batch, tx.now)
}

fn raised(code: Code, at: Millis) -> Event { Event { at, seq: 0, what: :raised(code) } }

test "a machine may use 10,000 codes, and go on using those" {
  var log = EventLog {}
  expect post(edit log, List.filled_by(10_000, i => raised("{i}", i))) == 10_000
  expect post(edit log, [raised("7", 10_000)]) == 1
  expect post(edit log, [raised("new", 10_001)]) fails error.Error { status: 409, .. }

  // The limit is each machine's own, or it would tell one customer of another's alarms.
  expect post(edit log, [raised("new", 10_001)], serial: "m") == 1
}

test "a machine may add a million events a day, not counting repeats" {
  var log = EventLog {}
  log.intake.put("m1", Intake { day: Moment.epoch(), events: 999_999 })
  expect post(edit log, [raised("A", 1)]) == 1
  expect post(edit log, [raised("A", 1)]) == 0
  expect post(edit log, [raised("A", 2)]) fails error.Error { status: 429, .. }
  expect post(edit log, [raised("A", 2)], serial: "m") == 1
  expect post(edit log, [raised("A", 3)], day: 1) == 1
}

// The routes never break the rules, so nothing else would notice if one were weakened.
fn is_allowed(reporting: Str?, change: fn(edit EventLog)) -> Bool {
  var before = EventLog {}
  before.events.insert(("m1", 0, 0), :stopped)
  var after = copy before, tx = saved_state.fake_tx("k1", Moment.epoch())
  change(edit after)
  after.guard_rules(before, reporting, edit tx)
  tx.broken_rule is none
}

test "events are only ever added, and only by their machine" {
  expect is_allowed("m1", log => log.events.insert(("m1", 1, 0), :started))
  expect not is_allowed("m2", log => log.events.insert(("m1", 1, 0), :started))
  expect not is_allowed(none, log => log.events.insert(("m1", 1, 0), :started))
  expect not is_allowed("m1", log => log.events.put(("m1", 0, 0), :started))
  expect not is_allowed("m1", log => log.events.remove(("m1", 0, 0)))
}
