// Runs the built server on real sockets and files: a month of a small fleet, posted in the largest
// batches that are allowed, and then a kill and every report. Last come the most codes that can be
// ignored, the largest calendar, and a fault that returns after each of 20,000 restarts.
import exec
import json { Json }
import settings
import time
import web

data Registration is Json { customer: Text, model: Text, resolution_ms: Int }
data NewKey is Json { role: Text, name: Text, label: Text }
data Issued is Json { token: Text }
data Event { at: Moment, seq: Int, kind: Text, code: Text? }
data Batch is Json { events: List<Event> }
data Receipt is Json { added: Int }
data Cause { codes: List<Text>, lost_ms: Int, open_ms: Int, open_machines: List<Text> }
data Ranking is Json { lost_ms: Int, causes: List<Cause> }
data Blame { candidates: List<Text>, likely: List<Text> }
data Blames is Json { stoppages: List<Blame> }
data Totals is Json { lost_ms: Int, planned_ms: Int, working_ms: Int }
data Shift { days: List<Text>, start: Text, end: Text }
data Pattern { from: time.Date, shifts: List<Shift> }
data Span { start: Text, end: Text }
data Calendar is Json { zone: Text, weeks: List<Pattern>, extra: List<Span>, closed: List<Span> }

const admin_token = "an-admin-token-for-the-script"
const machine_count = 10
const stoppages_each = 300
const lost_ms_each = 600_000
const largest_batch = 5_000

// Starts the server, and waits until it says that it's ready.
fn start() -> exec.Child {
  program = settings.program("PROGRAM") else panic("PROGRAM isn't set")
  options = exec.Start {
    output: :pipe,
    error: :inherit,
    env: [exec.Variable { name: "ADMIN_TOKENS", value: "root:{admin_token}" }],
    overrides: exec.any_environment(),
  }

  :started(server) = exec.start(program, options) else panic("the server didn't start")
  if Exec.stream(server, :output)?.next() is none { panic("the server didn't start") }
  server
}

// The longest that a code may be.
fn code(number: Int) -> Text { number.zero_pad(64) }

// Every two hours, fifty alarms come in two seconds and stop the machine. Code 0 is always first.
fn month_of_events(resolution_ms: Int) -> List<Event> {
  var events = List<Event>()
  first = Clock.now().round_down(1h) - 24h * 28
  for stoppage in 0..stoppages_each {
    begins = first + 2h * stoppage
    for number in 0..50 {
      at = (begins + 40ms * number).round_down(Duration.from_ms(resolution_ms))
      events.push(Event { at, seq: events.size, kind: "alarm_raised", code: code(number) })
      events.push(Event {
        at: begins + 5m,
        seq: events.size,
        kind: "alarm_cleared",
        code: code(number),
      })
    }

    (stop, restart) = (begins + 1s, begins + 1s + Duration.from_ms(lost_ms_each))
    events.push(Event { at: stop, seq: events.size, kind: "production_stopped", code: none })
    events.push(Event { at: restart, seq: events.size, kind: "production_started", code: none })
  }

  events
}

// A ranking that gives all its time to one code, in stoppages that have ended.
fn all_due_to(number: Int, lost_ms: Int) -> Ranking {
  Ranking {
    lost_ms,
    causes: [Cause { codes: [code(number)], lost_ms, open_ms: 0, open_machines: [] }],
  }
}

fn ignoring_20(path: Url) -> Url {
  var url = path
  for number in 0..20 { url = url.add_query_param("ignore", code(number)) }
  url
}

// With the first 20 codes ignored, all the time goes to the next. A coarse clock ties it with the
// rest of its second.
fn check_ignoring(admin: web.Client) {
  reports: [(Url, Int); 2] = [("/machines/m1/causes", 1), ("/models/FZ-500/causes", machine_count)]

  for (path, machines) in reports {
    expected = all_due_to(20, machines * stoppages_each * lost_ms_each)
    if admin.get_json<Ranking>(ignoring_20(path)) != expected {
      panic("an ignored code's time went astray")
    }
  }

  tied = Blame { candidates: List.filled_by(5, i => code(20 + i)), likely: [code(20)] }
  if admin.get_json<Blames>(ignoring_20("/machines/m1/stoppages")).stoppages
      != List.filled(stoppages_each, tied) {
    panic("an ignored code's blame went astray")
  }
}

// It's at every limit, and has a new pattern each week of the last year. Its shifts, its overtime
// and its holidays all overlap, and leave just the first half of each day of that year.
fn largest_calendar(first: time.Date) -> Calendar {
  days: List<Text> = ["mon", "tue", "wed", "thu", "fri", "sat", "sun"]
  shifts =
    List.filled_by(30, i => Shift { days, start: "00:{i.zero_pad(2)}", end: "13:{i.zero_pad(2)}" })
  dates = List.filled_by(1_000, i => time.date(first.start_of_day() + 24h * (i % 366)))
  Calendar {
    zone: "UTC",
    weeks: List.filled_by(50, week => Pattern { from: dates[7 * week], shifts }),
    extra: dates.map(date => Span { start: "{date}T11:00", end: "{date}T15:00" }),
    closed: dates.map(date => Span { start: "{date}T12:00", end: "{date}T16:00" }),
  }
}

// The stoppages are spread evenly over the day, so half of them are in working time.
fn check_calendars(admin: web.Client) {
  to = Clock.now().round_down(24h)
  from = to - 24h * 366
  calendar = largest_calendar(time.date(from))
  for number in 0..machine_count {
    path: Url = "/machines/m{number}/calendar"
    _ = admin.request(path, web.Request {
      method: "PUT",
      body: :json(json.pretty(json.encode(calendar))),
    })

    if admin.get_json<Calendar>(path) != calendar { panic("the calendar is wrong") }
  }

  half_ms = stoppages_each * lost_ms_each / 2
  reports: [(Url, Int); 2] = [
    ("/machines/m1/stoppages?from={from}&to={to}", 1),
    ("/models/FZ-500/causes?from={from}&to={to}", machine_count),
  ]

  for (path, machines) in reports {
    expected = Totals {
      lost_ms: machines * half_ms,
      planned_ms: machines * half_ms,
      working_ms: machines * (12h * 366).ms(),
    }

    if admin.get_json<Totals>(path) != expected { panic("the totals are wrong") }
  }
}

// Registers a machine, and posts its events.
fn install(
  admin: web.Client,
  url: Url,
  serial: Str,
  model: Str,
  resolution_ms: Int,
  events: [Event],
) {
  registration = json.encode(Registration { customer: "adler", model, resolution_ms })
  _ = admin.request("/machines/{serial}", web.Request { method: "PUT", body: :json(registration) })

  key = NewKey { role: "machine", name: serial, label: "for the script" }
  token = admin.post_json<Issued>("/keys", json.encode(key)).token
  machine = web.Client {
    site: web.site(url),
    auth: web.bearer_from_secret(copy token, url),
    timeout: 60s,
  }

  for batch in events.chunks(largest_batch) {
    receipt =
      machine.post_json<Receipt>("/machines/{serial}/events", json.encode(Batch { events: batch }))
    if receipt.added != batch.size { panic("a batch wasn't added") }
  }
}

// A fault is reset for each restart, and is back in time to count as flicker. After the last, the
// machine goes silent. It takes the whole log to tell that the fault never stood.
fn check_short_runs(admin: web.Client, url: Url) {
  var events = List<Event>()
  first = Clock.now().round_down(1h) - 24h * 28
  steps: [(Duration, Str, Text?); 4] = [
    (0s, "production_started", none),
    (6s, "alarm_raised", code(0)),
    (8s, "production_stopped", none),
    (19s, "alarm_cleared", code(0)),
  ]

  for run in 0..20_000 {
    for (offset, kind, alarm) in steps {
      events.push(Event { at: first + 20s * run + offset, seq: events.size, kind, code: alarm })
    }
  }

  install(admin, url, "short", "FZ-800", 1, events)
  to = Clock.now().round_down(1h)
  lost_ms = 1h.ms()
  cause = Cause { codes: [code(0)], lost_ms, open_ms: lost_ms, open_machines: ["short"] }
  if admin.get_json<Ranking>("/models/FZ-800/causes?from={to - 1h}&to={to}")
      != Ranking { lost_ms, causes: [cause] } {
    panic("a fault that kept returning wasn't named")
  }
}

fn main() {
  url = settings.url("URL") else panic("URL isn't set")
  admin = web.Client {
    site: web.site(url),
    auth: web.bearer_from_secret(Text(admin_token), url),
    timeout: 60s,
  }

  var server = start()
  for number in 0..machine_count {
    resolution_ms = if number % 2 == 0 { 1 } else { 1000 }
    install(admin, url, "m{number}", "FZ-500", resolution_ms, month_of_events(resolution_ms))
  }

  // The events are really on the disk.
  _ = exec.stop(server, :kill, 0s)
  server = start()

  // The fine clocks settle the coarse ones' ties, so all the time goes to code 0.
  expected = all_due_to(0, machine_count * stoppages_each * lost_ms_each)
  if admin.get_json<Ranking>("/models/FZ-500/causes") != expected { panic("the ranking is wrong") }

  if count(admin.get("/machines/m1/stoppages"), "stoppages") != stoppages_each {
    panic("the stoppages are wrong")
  }

  if count(admin.get("/machines/m1/floods"), "floods") != stoppages_each {
    panic("the floods are wrong")
  }

  if count(admin.get("/models/FZ-500/followers"), "links") != 50 * 49 / 2 {
    panic("the followers are wrong")
  }

  if count(admin.get("/models/FZ-500/nuisances"), "nuisances") != 0 {
    panic("the nuisances are wrong")
  }

  check_ignoring(admin)
  check_calendars(admin)
  check_short_runs(admin, url)
  if exec.stop(server, :term, 10s) is not :exited(0) { panic("the server didn't stop cleanly") }
}

fn count(reply: web.Response, list: Str) -> Int { json.parse(reply.body).at(list).items().count() }
