import json
import random
import tasks
import server/access_test { Customer }
import server/request_search
import server/scenarios { Reply, TestClient, anonymous, kill, start }
import server/two_worlds
import ./random_logs
import ./scenes/reports { nothing_unexplained, places, totals, totals_for }
import ./scenes/server {
  admin, customer, engineer, holiday, install, issue_key, register, set_calendar, weekdays,
  with_server, with_token,
}
import ./scenes/stories {
  event_of, events_of, in_november, post_events, steps_of, story_start, teach, tell,
}
import ./slow_calendar
import ./slow_model { Span }

// Posts the log's events out of order, and some of them twice.
fn post_shuffled(edit rng: random.Rng, machine: TestClient, log: slow_model.Log) {
  var events = events_of(log.steps)
  events.append(copy events[..rng.below(events.size)])
  rng.shuffle(edit events)
  for chunk in events.chunks(40) { expect post_events(machine, chunk).status() == 200 }
}

fn query_for(period: Span, ignore: [Text]) -> Text {
  "from={Moment.from_ms(period.from)}&to={Moment.from_ms(period.to)}"
    + ignore.map(code => "&ignore={code}").join("")
}

// The machine is the only one of its model.
fn expect_own_reports(
  client: TestClient,
  serial: Str,
  log: slow_model.Log,
  period: Span,
  ignore: [Text] = [],
) {
  alone = [slow_model.Machine { serial, customer: "adler", model: serial, log }]
  query = query_for(period, ignore)
  reply = client.get("/machines/{serial}/stoppages?{query}")
  expect json.decode<slow_model.Stoppages>(reply.body) == log.stoppages(period, ignore)
  floods = client.get("/machines/{serial}/floods?{query}")
  expect json.decode<slow_model.Floods>(floods.body) == log.floods(period)
  ranking = client.get("/machines/{serial}/causes?{query}")
  expect json.decode<slow_model.Causes>(ranking.body)
    == slow_model.causes(alone, slow_model.learned(alone, period), period, ignore)
}

// Draws a calendar for the machine, and sets it.
fn give_calendar(edit rng: random.Rng, serial: Str, log: slow_model.Log) -> slow_model.Log {
  planned = random_logs.with_calendar(edit rng, log)
  _ = set_calendar(serial, json.encode(planned.calendar else panic("it has one")))
  planned
}

test "in any period, and however events arrive, a machine's reports are a slow model's" (seed: u64)
    with scenarios {
  with_server(() => {
    var rng = random.new(seed)
    eva = engineer()
    for timing in random_logs.timings(edit rng) {
      log = random_logs.random_log(edit rng, story_start, timing)
      serial = "m{timing.tick}"
      post_shuffled(edit rng, install(serial, "adler", serial, timing.tick, timing.halt), log)
      for _ in 0..6 {
        period = random_logs.random_span(edit rng, log)
        expect_own_reports(eva, serial, log, period)
        expect_own_reports(
          eva,
          serial,
          log,
          period,
          random_logs.random_ignore(edit rng, log, period),
        )
      }

      for _ in 0..4 {
        planned = give_calendar(edit rng, serial, log)
        period = random_logs.random_span(edit rng, log)
        expect_own_reports(eva, serial, planned, period)
        expect_own_reports(
          eva,
          serial,
          planned,
          period,
          random_logs.random_ignore(edit rng, log, period),
        )
      }
    }
  })
}

test "from each stop of a machine that's hard to restart, its reports are a slow model's" (
  seed: u64,
) with scenarios {
  with_server(() => {
    var rng = random.new(seed)
    eva = engineer()
    for timing in random_logs.timings(edit rng) {
      log = random_logs.log_with_restarts(edit rng, story_start, timing)
      serial = "m{timing.tick}"
      post_shuffled(edit rng, install(serial, "adler", serial, timing.tick, timing.halt), log)
      to = log.steps[log.steps.size - 1].at + 1
      for stop in log.steps.filter(it => it.what == "stop") {
        period = Span { from: stop.at, to }
        ignore = if rng.below(4) == 0 {
          random_logs.random_ignore(edit rng, log, period)
        } else {
          []
        }

        expect_own_reports(eva, serial, log, period, ignore)
      }
    }
  })
}

test "up to each raising of a warning, the nuisances are a slow model's" (seed: u64)
    with scenarios {
  with_server(() => {
    var rng = random.new(seed)
    for timing in random_logs.timings(edit rng) {
      log = random_logs.log_with_warnings(edit rng, story_start, timing)
      serial = "m{timing.tick}"
      post_shuffled(edit rng, install(serial, "adler", serial, timing.tick, timing.halt), log)
      alone = [slow_model.Machine { serial, customer: "adler", model: serial, log }]
      for raise in log.steps.filter(it => it.what == "+A").last_items(8) {
        period = Span { from: log.steps[rng.below(8)].at, to: raise.at + 1 }
        reply = admin().get("/models/{serial}/nuisances?{query_for(period, [])}")
        expect json.decode<slow_model.Nuisances>(reply.body) == slow_model.nuisances(alone, period)
      }
    }
  })
}

// Every report on a machine that's the only one of its model.
fn all_reports(serial: Str, period: Span) -> List<Text> {
  paths = ["stoppages", "floods", "causes"].map(it => "/machines/{serial}/{it}")
    + ["causes", "followers", "nuisances"].map(it => "/models/{serial}/{it}")
  paths.map(path => {
    reply = admin().get("{path}?{query_for(period, [])}")
    expect reply.status() == 200
    Text(reply.body)
  })
}

test "clearing alarms that are already cleared changes no report" (seed: u64) with scenarios {
  with_server(() => {
    var rng = random.new(seed)
    for drawn in random_logs.random_fleet(edit rng, story_start)[..2] {
      (serial, log) = (drawn.serial, drawn.log)
      machine = install(serial, "adler", serial, log.resolution_ms, log.halt_ms)
      post_shuffled(edit rng, machine, log)
      periods = List.filled_by(4, _ => random_logs.random_fleet_span(edit rng, [drawn]))
      before = periods.map(it => all_reports(serial, it))

      var repeats = List<Text>()
      for _ in 0..40 {
        for step in random_logs.repeated_clearings(edit rng, log) {
          repeats.push(event_of(step, log.steps.size + repeats.size))
        }
      }

      expect post_events(machine, repeats).int_at("added") == repeats.size
      expect periods.map(it => all_reports(serial, it)) == before
    }
  })
}

// Each machine is registered wrongly, and corrected once it has posted its events.
fn install_fleet(edit rng: random.Rng, fleet: [slow_model.Machine]) {
  for machine in fleet {
    post_shuffled(edit rng, install(machine.serial, machine.customer, "X", 3), machine.log)
    corrected = register(
      machine.serial, machine.customer, machine.model, machine.log.resolution_ms,
      machine.log.halt_ms,
    )
    expect corrected.status() == 200
  }
}

test "whoever asks, the reports on a model are a slow model's" (seed: u64) with scenarios {
  with_server(() => {
    var rng = random.new(seed)
    var fleet = random_logs.random_fleet(edit rng, story_start)
    install_fleet(edit rng, fleet)
    viewers: [Str?; 8] = [none, none, "adler", "adler-2", none, "adler", none, "adler"]
    for round, viewer in viewers {
      // In the last four rounds most machines have calendars, and the last two ignore codes.
      for edit machine in fleet {
        if round >= 4 and rng.below(3) > 0 {
          machine.log = give_calendar(edit rng, machine.serial, machine.log)
        }
      }

      client = if viewer is some(name) { customer(name) } else { engineer() }
      machines = slow_model.machines_of(fleet, viewer, "FZ-50")
      period = random_logs.random_fleet_span(edit rng, machines)
      ignore = if round >= 6 {
        random_logs.random_ignore(edit rng, machines[0].log, period)
      } else {
        []
      }

      query = query_for(period, ignore)

      nuisances = client.get("/models/FZ-50/nuisances?{query}")
      expect json.decode<slow_model.Nuisances>(nuisances.body)
        == slow_model.nuisances(machines, period)
      followers = client.get("/models/FZ-50/followers?{query}")
      expect json.decode<slow_model.Followers>(followers.body)
        == slow_model.followers(machines, period)

      links = slow_model.learned(machines, period)
      causes = client.get("/models/FZ-50/causes?{query}")
      expect json.decode<slow_model.Causes>(causes.body)
        == slow_model.causes(machines, links, period, ignore)

      // One machine's ties are settled by what they all teach.
      one = machines[rng.below(machines.size)]
      own_causes = client.get("/machines/{one.serial}/causes?{query}")
      expect json.decode<slow_model.Causes>(own_causes.body)
        == slow_model.causes([one], links, period, ignore)
      stoppages = client.get("/machines/{one.serial}/stoppages?{query}")
      for i, stoppage in one.log.stoppages(period, ignore).stoppages {
        expect stoppages.json_at("stoppages.{i}.likely")
          == json.encode(slow_model.likely(stoppage.candidates, links))
      }
    }
  })
}

test "a customer sets, reads and removes its machine's calendar, and an engineer only reads it"
    with scenarios {
  with_server(() => {
    _ = install("m1", "adler")
    (adler, eva, path) = (customer("adler"), engineer(), "/machines/m1/calendar")
    for refusal in [adler.get(path), adler.delete(path), eva.get(path)] {
      expect refusal.status() == 404 and refusal.text_at("error") == "no_calendar"
    }

    expect eva.delete(path).status() == 403
    set = adler.put(path, weekdays.replace(`,"extra":[],"closed":[]`, ""))
    expect set.status() == 200 and set.body == weekdays
    for refusal in [eva.put(path, weekdays), eva.put(path, `{}`), eva.delete(path)] {
      expect refusal.status() == 403
    }

    expect register("m1", "adler", "FZ-800").status() == 200
    kill()
    start([])
    for client in [adler, eva, admin()] { expect client.get(path).body == weekdays }

    expect adler.delete(path).status() == 204
    expect adler.get(path).text_at("error") == "no_calendar"
  })
}

test "to any other key, a machine's calendar is like that of one that doesn't exist"
    with scenarios {
  with_server(() => {
    m1 = install("m1", "adler")
    _ = set_calendar("m1", weekdays)
    for client in [customer("biber"), m1] {
      [real, unknown] = ["m1", "m9"].map(serial => {
        path = "/machines/{serial}/calendar"
        replies = [
          client.get(path),
          client.put(path, weekdays),
          client.put(path, `{}`),
          client.delete(path),
        ]
        replies.map(it => (it.status(), it.body))
      }) else panic("there are two")

      expect real == unknown and real.all(it => it == (404, client.get("/machines/m9").body))
    }

    expect admin().put("/machines/m9/calendar", weekdays).status() == 404
    expect admin().get("/machines/m1/calendar").body == weekdays
  })
}

fn repeated(item: Str, count: Int) -> Text { List.filled(count, Text(item)).join(",") }

fn calendar_of_size(patterns: Int, shifts: Int, extra: Int, closed: Int) -> Text {
  shift = `{"days":["sun","sat","fri","thu","wed","tue","mon"],"start":"23:59","end":"00:00"}`
  weeks = List.filled_by(patterns, i => {
    `{"from":"` + "{2015 + i}" + `-01-01","shifts":[` + repeated(shift, shifts) + "]}"
  })

  `{"zone":"Europe/Berlin","weeks":[`
    + weeks.join(",")
    + `],"extra":[`
    + repeated(holiday, extra)
    + `],"closed":[`
    + repeated(holiday, closed)
    + "]}"
}

test "a calendar that's wrong gets 400, which says where, and the saved one stays" with scenarios {
  with_server(() => {
    _ = install("m1", "adler")
    _ = set_calendar("m1", weekdays)
    closed = `"closed":[]`
    for (sent, says) in [
      (weekdays.replace("Berlin", "Atlantis"), "zone"),
      (weekdays.replace("Europe/Berlin", "+01:00"), "zone"),
      (calendar_of_size(0, 0, 0, 0), "1 to 50 patterns"),
      (calendar_of_size(51, 0, 0, 0), "1 to 50 patterns"),
      (calendar_of_size(2, 0, 0, 0).replace("2016", "2015"), "rising dates"),
      (weekdays.replace("2026-01-05", "2026-02-29"), "weeks[0].from"),
      (weekdays.replace("2026-01-05", "2014-12-29"), "2015 to 2099"),
      (weekdays.replace("22:00", "24:00"), "weeks[0].shifts[0].end"),
      (weekdays.replace("06:00", "6:00"), "HH:MM"),
      (weekdays.replace(`"mon","tue","wed","thu","fri"`, ""), "1 to 7 different days"),
      (weekdays.replace("tue", "mon"), "1 to 7 different days"),
      (calendar_of_size(1, 31, 0, 0), "weeks[0].shifts"),
      (calendar_of_size(1, 0, 0, 1).replace("2027-01-04", "2026-12-24"), "end after its start"),
      (calendar_of_size(1, 0, 0, 1).replace("24T00:00", "24T00:00Z"), "closed[0].start"),
      (calendar_of_size(1, 0, 1001, 0), "extra"),
      (calendar_of_size(1, 0, 0, 1001), "closed"),
      (weekdays.replace(closed, `"closed":null`), "closed"),
      (weekdays.replace(closed, `"holidays":[]`), "holidays"),
    ] {
      refusal = admin().put("/machines/m1/calendar", sent)
      expect refusal.status() == 400 and refusal.contains(says)
      expect admin().get("/machines/m1/calendar").body == weekdays
    }

    largest = calendar_of_size(50, 30, 1000, 1000)
    expect set_calendar("m1", largest).body == largest
    kill()
    start([])
    expect admin().get("/machines/m1/calendar").body == largest
  })
}

test "when a calendar is replaced and removed at once, the replies fit some order" with scenarios {
  with_server(() => {
    _ = install("m1", "adler")
    (adler, path) = (customer("adler"), "/machines/m1/calendar")
    statuses = simulate(only: [], () => tasks.map_index(2, i => {
      (if i == 0 { adler.put(path, weekdays) } else { admin().delete(path) }).status()
    }))

    is_there = adler.get(path).body == weekdays
    expect statuses == [200, if is_there { 404 } else { 204 }]
  })
}

const weekend = "05T06:00:00 start, 05T22:00:00 stop, 05T22:00:01 +DOOR, 05T22:01:00 -DOOR, "
  + "06T06:00:00 start, 06T20:59:59 +PUMP, 06T21:00:00 stop, 09T07:59:00 -PUMP, 09T08:00:00 start"

const weekend_period = "from=2026-11-05T05:00:00Z&to=2026-11-09T11:00:00Z"

// Each stoppage's candidates, lost time and planned time.
fn splits(report: Reply) -> List<(Text, Duration, Duration)> {
  List.filled_by(
    report.int_at("stoppages.size"),
    i => (
      report.json_at("stoppages.{i}.candidates"),
      Duration.from_ms(report.int_at("stoppages.{i}.lost_ms")),
      Duration.from_ms(report.int_at("stoppages.{i}.planned_ms")),
    ),
  )
}

test "nights and weekends are planned while a machine has a calendar, and lost without"
    with scenarios {
  with_server(() => {
    tell(install("m1", "adler"), weekend)
    _ = set_calendar("m1", weekdays)
    (eva, causes) = (engineer(), "/models/FZ-500/causes?{weekend_period}")
    expect splits(eva.get("/machines/m1/stoppages?{weekend_period}"))
      == [(`["DOOR"]`, 0h, 8h), (`["PUMP"]`, 3h, 56h)]
    expect totals_for("m1", weekend_period) == [3h, 64h, 38h]
    ranking = eva.get(causes)
    expect totals(ranking) == [3h, 64h, 38h] and places(ranking) == ["PUMP {3h.ms()} 1"]
    expect ranking.json_at("unexplained") == nothing_unexplained

    expect admin().delete("/machines/m1/calendar").status() == 204
    expect places(eva.get(causes)) == ["PUMP {59h.ms()} 1", "DOOR {8h.ms()} 1"]
    expect totals_for("m1", weekend_period) == [67h, 0h, 102h]
  })
}

test "a period's parts share its time, and one with no working time ranks nothing" with scenarios {
  with_server(() => {
    tell(install("m1", "adler"), weekend)
    _ = set_calendar("m1", weekdays)
    middle = in_november("07T00:00:00", "09T06:00:00")
    expect totals_for("m1", in_november("05T06:00:00", "07T00:00:00")) == [1h, 10h, 32h]
    expect totals_for("m1", middle) == [0h, 54h, 0h]
    expect totals_for("m1", in_november("09T06:00:00", "09T12:00:00")) == [2h, 0h, 6h]

    expect splits(admin().get("/machines/m1/stoppages?{middle}")) == [(`["PUMP"]`, 0h, 54h)]
    ranking = admin().get("/models/FZ-500/causes?{middle}")
    expect places(ranking).is_empty() and ranking.json_at("unexplained") == nothing_unexplained
  })
}

test "each machine of a model uses its own calendar" with scenarios {
  with_server(() => {
    for serial in ["m1", "m2"] { tell(install(serial, "adler"), weekend) }
    _ = set_calendar("m1", weekdays)
    ranking = engineer().get("/models/FZ-500/causes?{weekend_period}")
    expect totals(ranking) == [70h, 64h, 140h]
    expect places(ranking) == ["PUMP {62h.ms()} 2", "DOOR {8h.ms()} 1"]
    expect ranking.json_at("causes.0.machines") == `["m1","m2"]`
    expect ranking.json_at("causes.1.machines") == `["m2"]`
  })
}

test "overtime adds working time, and what's closed wins over it" with scenarios {
  with_server(() => {
    tell(install("m1", "adler"), weekend)
    spans = `"extra":[{"start":"2026-11-07T06:00","end":"2026-11-07T12:00"},`
      + `{"start":"2026-11-06T21:00","end":"2026-11-06T23:00"}],`
      + `"closed":[{"start":"2026-11-07T10:00","end":"2026-11-09T07:00"}]`
    calendar = weekdays.replace(`"extra":[],"closed":[]`, spans)
    expect set_calendar("m1", calendar).body == calendar
    expect splits(admin().get("/machines/m1/stoppages?{weekend_period}"))[1]
      == (`["PUMP"]`, 7h, 52h)
    expect totals_for("m1", weekend_period) == [7h, 60h, 42h]
  })
}

fn pattern(from: Str, days: Str, start: Str, end: Str) -> slow_calendar.Pattern {
  shift = slow_calendar.Shift { days: days.words().map(day => Text(day)), start, end }
  slow_calendar.Pattern { from, shifts: [shift] }
}

fn in_berlin(weeks: [slow_calendar.Pattern]) -> Text {
  json.encode(slow_calendar.Calendar { zone: "Europe/Berlin", weeks, extra: [], closed: [] })
}

test "a shift is shorter or longer when the clocks change" with scenarios {
  with_server(() => {
    stop = `{"at":"2026-03-01T00:00:00+01:00","seq":1,"kind":"production_stopped"}`
    expect post_events(install("m1", "adler"), [stop]).status() == 200
    for (day, start, end, spring, autumn) in [
      ("sat", "22:00", "06:00", 7h, 9h),
      ("sun", "00:00", "00:00", 23h, 25h),
      ("sun", "02:30", "04:00", 1h, 150m),
    ] {
      _ = set_calendar("m1", in_berlin([pattern("2026-01-05", day, start, end)]))
      expect totals_for("m1", "from=2026-03-28T00:00:00Z&to=2026-03-30T00:00:00Z")
        == [spring, 48h - spring, spring]
      expect totals_for("m1", "from=2026-10-24T00:00:00Z&to=2026-10-26T00:00:00Z")
        == [autumn, 48h - autumn, autumn]
    }

    expect totals_for("m1", "from=2026-03-29T01:00:00Z&to=2026-03-29T02:00:00Z") == [1h, 0h, 1h]
    expect totals_for("m1", "from=2026-10-25T00:30:00Z&to=2026-10-25T03:00:00Z") == [150m, 0h, 150m]
  })
}

test "a shift belongs to the pattern of its first day, and time before any pattern is worked"
    with scenarios {
  with_server(() => {
    tell(install("m1", "adler"), "01T00:00:00 stop")
    _ = set_calendar("m1", in_berlin([
      pattern("2026-11-03", "mon tue wed thu", "22:00", "06:00"),
      pattern("2026-11-05", "thu", "05:00", "14:00"),
      slow_calendar.Pattern { from: "2026-11-06", shifts: [] },
    ]))

    period = in_november("02T00:00:00", "16T00:00:00")
    expect totals_for("m1", period) == [48h, 288h, 48h]
    ranking = admin().get("/models/FZ-500/causes?{period}")
    expect ranking.int_at("unexplained.lost_ms") == 48h.ms()
      and ranking.int_at("unexplained.stoppages") == 1
    expect totals_for("m1", in_november("04T22:00:00", "05T14:00:00")) == [16h, 0h, 16h]
  })
}

test "a stop at night costs the next morning, and production at night is still production"
    with scenarios {
  with_server(() => {
    blip = "02T10:00:00 +AIR, 02T10:00:00 +TOOL, 02T10:00:00 stop, 02T10:00:00 start"
    reset = "02T10:01:00 -AIR, 02T10:01:00 -TOOL"
    night = "02T23:29:59 +PUMP, 02T23:30:00 stop"
    morning = "03T06:30:00 start, 03T06:30:03 stop, 03T07:59:00 -PUMP, 03T08:00:03 start"
    tell(
      install("m1", "adler", resolution_ms: 1000),
      "02T06:00:00 start, 02T06:30:00 +OIL, {blip}, {reset}, {night}, {morning}",
    )

    (eva, period) = (engineer(), in_november("02T06:00:00", "03T09:00:00"))
    without = eva.get("/models/FZ-500/nuisances?{period}")
    expect without.text_at("nuisances.0.code") == "OIL"
    expect without.json_at("nuisances.0.reasons") == `["standing"]`
    expect without.int_at("nuisances.0.longest_standing_ms") == 64_800_000

    _ = set_calendar("m1", weekdays)
    expect eva.get("/models/FZ-500/nuisances?{period}").body == without.body
    expect places(eva.get("/models/FZ-500/causes?{period}")) == ["PUMP {2h.ms()} 2", "AIR+TOOL 0 1"]
    expect totals_for("m1", period) == [2h, 390m, 19h]
  })
}

// Stories begin in its shift. The access test knows a leak by a text that only one customer has, so
// each customer's is in a zone of its own.
fn small_calendar(name: Str) -> Text {
  zone = if name == access_test.names[0] { "Europe/Lisbon" } else { "Africa/Abidjan" }
  shift = `{"days":["sun"],"start":"00:00","end":"22:00"}`
  `{"zone":"`
    + zone
    + `","weeks":[{"from":"2026-01-05","shifts":[`
    + shift
    + `]}],"extra":[`
    + holiday
    + `],"closed":[`
    + holiday
    + "]}"
}

// Each customer has a machine of the same model, with something to show in every report.
fn set_up_customer(name: Str) -> Customer {
  machine = install("{name}-mill", name)
  floods = [1000, 2000, 3000, 4000, 5000].map(t => {
    "{t} +{name}-fault, {t}.2 +FLOW, {t + 30} -{name}-fault, {t + 30} -FLOW"
  })

  // The access test restarts the server for variations on each request, and takes many minutes if
  // one has more than a few events.
  for event in events_of(
    steps_of("1 +{name}-warning, 1001 stop, 1100 start, {floods.join(", ")}")
  ) {
    expect post_events(machine, [event]).status() == 200
  }

  owner = customer(name)
  expect owner.put("/machines/{name}-mill/calendar", small_calendar(name)).status() == 200

  spare = issue_key("customer", name)
  revocation = admin().new_request("DELETE", "/keys/{spare.text_at("id")}", "")
  Customer {
    people: [owner, machine],
    staff: [admin()],
    staff_only: ["PUT /machines/:serial", "/keys/*"],
    leavers: [(with_token("{name}-spare", spare.text_at("token")), revocation)],
  }
}

// This finds each route by itself, including any that's added later.
test "each route keeps customers apart" with scenarios {
  set_time_limit(5m)
  access_test.run(with_server, set_up_customer)
}

test "no sequence of requests breaks a rule or panics" (seed: request_search.Seed) with scenarios {
  request_search.run(with_server, seed, set_up_customer)
}

// two_worlds can't make up a calendar, so the outsiders send one for each machine.
fn put_calendars(outsiders: [TestClient]) {
  for client in outsiders {
    for serial in ["m1", "m2"] { _ = client.put("/machines/{serial}/calendar", weekdays) }
  }
}

// Biber's tie is one that Adler's floods could settle.
test "a customer can't tell whether another's machine has reported" with scenarios {
  set_time_limit(5m)
  two_worlds.run(with_server, worlds => {
    (m1, m2) = (install("m1", "adler"), install("m2", "biber", resolution_ms: 1000))
    tell(m2, "9000 +FLOW, 9000 +PUMP, 9001 stop, 9100 start")
    outsiders = [customer("biber"), m2, anonymous()]
    _ = worlds.secretly(owner: customer("adler"), outsiders, () => teach(m1))
    put_calendars(outsiders)
  })
}

test "a customer can't tell whether another has a machine, or of what model" with scenarios {
  set_time_limit(5m)
  two_worlds.run(with_server, worlds => {
    m2 = install("m2", "biber")
    tell(m2, "9000 +PUMP, 9001 stop, 9100 start")
    outsiders = [customer("biber"), m2, anonymous()]
    _ = worlds.secretly(
      owner: customer("adler"),
      outsiders,
      () => register("m1", "adler", "FZ-800"),
    )
    put_calendars(outsiders)
    worlds.also_get(["/machines/m1", "/machines/m1/causes", "/models/FZ-800/causes"])
  })
}

test "a customer can't tell whether another has set a calendar" with scenarios {
  set_time_limit(5m)
  two_worlds.run(with_server, worlds => {
    (m1, m2, adler) = (install("m1", "adler"), install("m2", "biber"), customer("adler"))
    for machine in [m1, m2] { tell(machine, "9000 +PUMP, 9001 stop, 9100 start") }
    outsiders = [customer("biber"), m1, m2, anonymous()]
    _ = worlds.secretly(owner: adler, outsiders, () => adler.put("/machines/m1/calendar", weekdays))
    for client in outsiders { _ = client.put("/machines/m1/calendar", weekdays) }
  })
}
