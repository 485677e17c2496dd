// Compares the reports on random logs with the slow model's, and with each other.
import json
import random
import server/scenarios { TestClient }
import ../random_logs
import ./server { admin, customer, engineer, install, register, set_calendar, with_server }
import ./stories { event_of, events_of, post_events, story_start }
import ../slow_model { Span }

// Posts the log's events out of order, and some of them twice.
fn post_shuffled(edit rng: random.Rng, machine: TestClient, log: slow_model.Log) {
  var events = events_of(log.steps)
  events.append(copy events[..rng.below(events.size)])
  rng.shuffle(edit events)
  for chunk in events.chunks(40) { expect post_events(machine, chunk).status() == 200 }
}

fn query_for(period: Span, ignore: [Text]) -> Text {
  "from={Moment.from_ms(period.from)}&to={Moment.from_ms(period.to)}"
    + ignore.map(code => "&ignore={code}").join("")
}

// The machine is the only one of its model.
fn expect_own_reports(
  client: TestClient,
  serial: Str,
  log: slow_model.Log,
  period: Span,
  ignore: [Text] = [],
) {
  alone = [slow_model.Machine { serial, customer: "adler", model: serial, log }]
  query = query_for(period, ignore)
  reply = client.get("/machines/{serial}/stoppages?{query}")
  expect json.decode<slow_model.Stoppages>(reply.body) == log.stoppages(period, ignore)
  floods = client.get("/machines/{serial}/floods?{query}")
  expect json.decode<slow_model.Floods>(floods.body) == log.floods(period)
  ranking = client.get("/machines/{serial}/causes?{query}")
  expect json.decode<slow_model.Causes>(ranking.body)
    == slow_model.causes(alone, slow_model.learned(alone, period), period, ignore)
}

// Draws a calendar for the machine, and sets it.
fn give_calendar(edit rng: random.Rng, serial: Str, log: slow_model.Log) -> slow_model.Log {
  planned = random_logs.with_calendar(edit rng, log)
  _ = set_calendar(serial, json.encode(planned.calendar else panic("it has one")))
  planned
}

// Every report on a machine that's the only one of its model.
fn all_reports(serial: Str, period: Span) -> List<Text> {
  paths = ["stoppages", "floods", "causes"].map(it => "/machines/{serial}/{it}")
    + ["causes", "followers", "nuisances"].map(it => "/models/{serial}/{it}")
  paths.map(path => {
    reply = admin().get("{path}?{query_for(period, [])}")
    expect reply.status() == 200
    Text(reply.body)
  })
}

// Each machine is registered wrongly, and corrected once it has posted its events.
fn install_fleet(edit rng: random.Rng, fleet: [slow_model.Machine]) {
  for machine in fleet {
    post_shuffled(edit rng, install(machine.serial, machine.customer, "X", 3), machine.log)
    corrected = register(
      machine.serial, machine.customer, machine.model, machine.log.resolution_ms,
      machine.log.halt_ms,
    )
    expect corrected.status() == 200
  }
}

test "in any period, and however events arrive, a machine's reports are a slow model's" (seed: u64)
    with scenarios {
  with_server(() => {
    var rng = random.new(seed)
    eva = engineer()
    for timing in random_logs.timings(edit rng) {
      log = random_logs.random_log(edit rng, story_start, timing)
      serial = "m{timing.tick}"
      post_shuffled(edit rng, install(serial, "adler", serial, timing.tick, timing.halt), log)
      for _ in 0..6 {
        period = random_logs.random_span(edit rng, log)
        expect_own_reports(eva, serial, log, period)
        expect_own_reports(
          eva,
          serial,
          log,
          period,
          random_logs.random_ignore(edit rng, log, period),
        )
      }

      for _ in 0..4 {
        planned = give_calendar(edit rng, serial, log)
        period = random_logs.random_span(edit rng, log)
        expect_own_reports(eva, serial, planned, period)
        expect_own_reports(
          eva,
          serial,
          planned,
          period,
          random_logs.random_ignore(edit rng, log, period),
        )
      }
    }
  })
}

test "from each stop of a machine that's hard to restart, its reports are a slow model's" (
  seed: u64,
) with scenarios {
  with_server(() => {
    var rng = random.new(seed)
    eva = engineer()
    for timing in random_logs.timings(edit rng) {
      log = random_logs.log_with_restarts(edit rng, story_start, timing)
      serial = "m{timing.tick}"
      post_shuffled(edit rng, install(serial, "adler", serial, timing.tick, timing.halt), log)
      to = log.steps[log.steps.size - 1].at + 1
      for stop in log.steps.filter(it => it.what == "stop") {
        period = Span { from: stop.at, to }
        ignore = if rng.below(4) == 0 {
          random_logs.random_ignore(edit rng, log, period)
        } else {
          []
        }

        expect_own_reports(eva, serial, log, period, ignore)
      }
    }
  })
}

test "up to each raising of a warning, the nuisances are a slow model's" (seed: u64)
    with scenarios {
  with_server(() => {
    var rng = random.new(seed)
    for timing in random_logs.timings(edit rng) {
      log = random_logs.log_with_warnings(edit rng, story_start, timing)
      serial = "m{timing.tick}"
      post_shuffled(edit rng, install(serial, "adler", serial, timing.tick, timing.halt), log)
      alone = [slow_model.Machine { serial, customer: "adler", model: serial, log }]
      for raise in log.steps.filter(it => it.what == "+A").last_items(8) {
        period = Span { from: log.steps[rng.below(8)].at, to: raise.at + 1 }
        reply = admin().get("/models/{serial}/nuisances?{query_for(period, [])}")
        expect json.decode<slow_model.Nuisances>(reply.body) == slow_model.nuisances(alone, period)
      }
    }
  })
}

test "whoever asks, the reports on a model are a slow model's" (seed: u64) with scenarios {
  with_server(() => {
    var rng = random.new(seed)
    var fleet = random_logs.random_fleet(edit rng, story_start)
    install_fleet(edit rng, fleet)
    viewers: [Str?; 8] = [none, none, "adler", "adler-2", none, "adler", none, "adler"]
    for round, viewer in viewers {
      // In the last four rounds most machines have calendars, and the last two ignore codes.
      for edit machine in fleet {
        if round >= 4 and rng.below(3) > 0 {
          machine.log = give_calendar(edit rng, machine.serial, machine.log)
        }
      }

      client = if viewer is some(name) { customer(name) } else { engineer() }
      machines = slow_model.machines_of(fleet, viewer, "FZ-50")
      period = random_logs.random_fleet_span(edit rng, machines)
      ignore = if round >= 6 {
        random_logs.random_ignore(edit rng, machines[0].log, period)
      } else {
        []
      }

      query = query_for(period, ignore)

      nuisances = client.get("/models/FZ-50/nuisances?{query}")
      expect json.decode<slow_model.Nuisances>(nuisances.body)
        == slow_model.nuisances(machines, period)
      followers = client.get("/models/FZ-50/followers?{query}")
      expect json.decode<slow_model.Followers>(followers.body)
        == slow_model.followers(machines, period)

      links = slow_model.learned(machines, period)
      causes = client.get("/models/FZ-50/causes?{query}")
      expect json.decode<slow_model.Causes>(causes.body)
        == slow_model.causes(machines, links, period, ignore)

      // One machine's ties are settled by what they all teach.
      one = machines[rng.below(machines.size)]
      own_causes = client.get("/machines/{one.serial}/causes?{query}")
      expect json.decode<slow_model.Causes>(own_causes.body)
        == slow_model.causes([one], links, period, ignore)
      stoppages = client.get("/machines/{one.serial}/stoppages?{query}")
      for i, stoppage in one.log.stoppages(period, ignore).stoppages {
        expect stoppages.json_at("stoppages.{i}.likely")
          == json.encode(slow_model.likely(stoppage.candidates, links))
      }
    }
  })
}

test "clearing alarms that are already cleared changes no report" (seed: u64) with scenarios {
  with_server(() => {
    var rng = random.new(seed)
    for drawn in random_logs.random_fleet(edit rng, story_start)[..2] {
      (serial, log) = (drawn.serial, drawn.log)
      machine = install(serial, "adler", serial, log.resolution_ms, log.halt_ms)
      post_shuffled(edit rng, machine, log)
      periods = List.filled_by(4, _ => random_logs.random_fleet_span(edit rng, [drawn]))
      before = periods.map(it => all_reports(serial, it))

      var repeats = List<Text>()
      for _ in 0..40 {
        for step in random_logs.repeated_clearings(edit rng, log) {
          repeats.push(event_of(step, log.steps.size + repeats.size))
        }
      }

      expect post_events(machine, repeats).int_at("added") == repeats.size
      expect periods.map(it => all_reports(serial, it)) == before
    }
  })
}
