// No customer sees anything of another's, on any route.
import server/access_test { Customer }
import server/request_search
import server/scenarios { TestClient, anonymous }
import server/two_worlds
import ./server {
  admin, customer, holiday, install, issue_key, register, weekdays, with_server, with_token,
}
import ./stories { events_of, post_events, steps_of, teach, tell }

// Stories begin in its shift. The access test knows a leak by a text that only one customer has, so
// each customer's is in a zone of its own.
fn small_calendar(name: Str) -> Text {
  zone = if name == access_test.names[0] { "Europe/Lisbon" } else { "Africa/Abidjan" }
  shift = `{"days":["sun"],"start":"00:00","end":"22:00"}`
  `{"zone":"`
    + zone
    + `","weeks":[{"from":"2026-01-05","shifts":[`
    + shift
    + `]}],"extra":[`
    + holiday
    + `],"closed":[`
    + holiday
    + "]}"
}

// Each customer has a machine of the same model, with something to show in every report.
fn set_up_customer(name: Str) -> Customer {
  machine = install("{name}-mill", name)
  floods = [1000, 2000, 3000, 4000, 5000].map(t => {
    "{t} +{name}-fault, {t}.2 +FLOW, {t + 30} -{name}-fault, {t + 30} -FLOW"
  })

  // The access test restarts the server for variations on each request, and takes many minutes if
  // one has more than a few events.
  for event in events_of(
    steps_of("1 +{name}-warning, 1001 stop, 1100 start, {floods.join(", ")}")
  ) {
    expect post_events(machine, [event]).status() == 200
  }

  owner = customer(name)
  expect owner.put("/machines/{name}-mill/calendar", small_calendar(name)).status() == 200

  spare = issue_key("customer", name)
  revocation = admin().new_request("DELETE", "/keys/{spare.text_at("id")}", "")
  Customer {
    people: [owner, machine],
    staff: [admin()],
    staff_only: ["PUT /machines/:serial", "/keys/*"],
    leavers: [(with_token("{name}-spare", spare.text_at("token")), revocation)],
  }
}

// two_worlds can't make up a calendar, so the outsiders send one for each machine.
fn put_calendars(outsiders: [TestClient]) {
  for client in outsiders {
    for serial in ["m1", "m2"] { _ = client.put("/machines/{serial}/calendar", weekdays) }
  }
}

// This finds each route by itself, including any that's added later.
test "each route keeps customers apart" with scenarios {
  set_time_limit(5m)
  access_test.run(with_server, set_up_customer)
}

test "no sequence of requests breaks a rule or panics" (seed: request_search.Seed) with scenarios {
  request_search.run(with_server, seed, set_up_customer)
}

// Biber's tie is one that Adler's floods could settle.
test "a customer can't tell whether another's machine has reported" with scenarios {
  set_time_limit(5m)
  two_worlds.run(with_server, worlds => {
    (m1, m2) = (install("m1", "adler"), install("m2", "biber", resolution_ms: 1000))
    tell(m2, "9000 +FLOW, 9000 +PUMP, 9001 stop, 9100 start")
    outsiders = [customer("biber"), m2, anonymous()]
    _ = worlds.secretly(owner: customer("adler"), outsiders, () => teach(m1))
    put_calendars(outsiders)
  })
}

test "a customer can't tell whether another has a machine, or of what model" with scenarios {
  set_time_limit(5m)
  two_worlds.run(with_server, worlds => {
    m2 = install("m2", "biber")
    tell(m2, "9000 +PUMP, 9001 stop, 9100 start")
    outsiders = [customer("biber"), m2, anonymous()]
    _ = worlds.secretly(
      owner: customer("adler"),
      outsiders,
      () => register("m1", "adler", "FZ-800"),
    )
    put_calendars(outsiders)
    worlds.also_get(["/machines/m1", "/machines/m1/causes", "/models/FZ-800/causes"])
  })
}

test "a customer can't tell whether another has set a calendar" with scenarios {
  set_time_limit(5m)
  two_worlds.run(with_server, worlds => {
    (m1, m2, adler) = (install("m1", "adler"), install("m2", "biber"), customer("adler"))
    for machine in [m1, m2] { tell(machine, "9000 +PUMP, 9001 stop, 9100 start") }
    outsiders = [customer("biber"), m1, m2, anonymous()]
    _ = worlds.secretly(owner: adler, outsiders, () => adler.put("/machines/m1/calendar", weekdays))
    for client in outsiders { _ = client.put("/machines/m1/calendar", weekdays) }
  })
}
