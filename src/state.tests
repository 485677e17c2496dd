// These tests break each rule in `State.rules` on purpose. The routes never do, so nothing else
// would notice if a rule were weakened or removed. event_log.tests does the same for events.
import json
import ./calendar { Calendar }
import ./access

const mill = Machine { customer: "adler", model: "FZ-500", resolution_ms: 1 }

fn calendar_in(zone: Str) -> Calendar {
  json.decode<Calendar>(`{"zone":"` + zone + `","weeks":[{"from":"2026-01-05","shifts":[]}]}`)
}

// The change is made with a key of this holder's.
fn is_allowed(role: Int, holder: Holder = :engineer, change: fn(edit State)) -> Bool {
  var before = State {}
  before.machines.insert("m1", mill)
  before.keys.insert("someone", ApiKey { hash: "ff", holder, label: "a key" })
  before.calendars.put(access.planner("m1"), calendar_in("UTC"))
  var after = copy before, tx = saved_state.fake_tx("someone", Moment.epoch(), role)
  change(edit after)
  saved_state.run_rules(before, after, edit tx)
  tx.broken_rule is none
}

test "only an administrator changes machines and keys" {
  role = each(0, admin_role)
  key = ApiKey { hash: "00", holder: :engineer, label: "Eva" }
  expect is_allowed(role, state => state.keys.insert("k1", key)) == (role == admin_role)
  expect is_allowed(role, state => state.machines.insert("m2", mill)) == (role == admin_role)
}

test "a machine stays with its customer" {
  expect is_allowed(admin_role, state => state.machines.put("m1", Machine { ..mill, model: "X" }))
  expect not is_allowed(admin_role, state => state.machines.put("m1", Machine {
    ..mill,
    customer: "biber",
  }))

  expect not is_allowed(admin_role, state => state.machines.remove("m1"))
}

test "only a machine's customer or an administrator changes its calendar" {
  holders: [Holder; 4] = [:customer("adler"), :customer("biber"), :engineer, :machine("m1")]
  (role, holder) = (each(0, admin_role), holders[each(0..4)])
  may = role == admin_role or holder == :customer("adler")
  (m1, calendar) = (access.planner("m1"), calendar_in("Europe/Berlin"))
  expect is_allowed(role, holder, state => state.calendars.put(m1, calendar)) == may
  expect is_allowed(role, holder, state => { _ = state.calendars.remove(m1) }) == may
}
