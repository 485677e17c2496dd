// These tests break each rule in `State.rules` on purpose. The routes never do, so nothing else
// would notice if a rule were weakened or removed. event_log.tests does the same for events.

const mill = Machine { customer: "adler", model: "FZ-500", resolution_ms: 1 }

fn is_allowed(role: Int, change: fn(edit State)) -> Bool {
  var before = State {}
  before.machines.insert("m1", mill)
  var after = copy before, tx = saved_state.fake_tx("someone", Moment.epoch(), role)
  change(edit after)
  saved_state.run_rules(before, after, edit tx)
  tx.broken_rule is none
}

test "only an administrator changes machines and keys" {
  role = each(0, admin_role)
  key = ApiKey { hash: "00", holder: :engineer, label: "Eva" }
  expect is_allowed(role, state => state.keys.insert("k1", key)) == (role == admin_role)
  expect is_allowed(role, state => state.machines.insert("m2", mill)) == (role == admin_role)
}

test "a machine stays with its customer" {
  expect is_allowed(admin_role, state => state.machines.put("m1", Machine { ..mill, model: "X" }))
  expect not is_allowed(admin_role, state => state.machines.put("m1", Machine {
    ..mill,
    customer: "biber",
  }))

  expect not is_allowed(admin_role, state => state.machines.remove("m1"))
}
