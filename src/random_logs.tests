// Draws logs, fleets and periods for the slow model. Most of their times lie on one of the rules'
// thresholds, or a millisecond to either side of it.
import random { Rng }
import ./random_calendars { odd_zones, random_calendar }
import ./slow_model { Log, Machine, Span, Step }

fn pick<T: Copy>(edit rng: Rng, choices: [T]) -> T { choices[rng.below(choices.size)] }

// A machine's tick and its halt.
pub data Timing { tick: Int, halt: Int }

// A clock that's finer than every fixed threshold, one that's between them, and one that's coarser
// than all. Each has the usual halt, one at a limit, or one that's near the gap for flicker.
pub fn timings(edit rng: Rng) -> List<Timing> {
  ticks = [
    1,
    pick(edit rng, [100, 1000, 2000, 4000]),
    pick(edit rng, [5000, 7000, 15_000, 60_000, 60_000]),
  ]
  ticks.map(tick => Timing {
    tick,
    halt: pick(edit rng, [5000, 5000, 1000, 120_000, rng.between(1000, 30_000)]),
  })
}

fn gap(edit rng: Rng, timing: Timing) -> Int {
  Timing { tick, halt } = timing
  thresholds = [0, 2000, halt, halt, 10_000, tick, 5000 + tick, 10_000 + tick]
  match rng.below(10) {
    0..=1 => 0
    2..=3 => rng.below(3000)
    4 => rng.below(30_000 + 2 * tick)
    else => max(pick(edit rng, thresholds) + rng.between(-1, 1), 0)
  }
}

// A gap is often measured from an earlier step, since the rules relate steps that aren't neighbors.
fn add_any_step(edit rng: Rng, edit steps: List<Step>, timing: Timing) {
  whats: List<Text> = ["start", "start", "stop", "stop", "+A", "-A", "+B", "-B", "+C", "-C"]
  earlier = pick(edit rng, steps.last_items(3))
  at = max(earlier.at + gap(edit rng, timing), steps[steps.size - 1].at)
  steps.push(Step { at, what: pick(edit rng, whats) })
}

fn first_steps(edit rng: Rng, start: Moment) -> List<Step> {
  firsts: List<Text> = ["start", "stop", "+A", "-A"]
  [Step { at: start.ms(), what: pick(edit rng, firsts) }]
}

// Some clocks give whole ticks, and others only can't be trusted to less than one.
fn logged(edit rng: Rng, take steps: List<Step>, timing: Timing) -> Log {
  unit = pick(edit rng, [1, 1, timing.tick])
  Log {
    steps: steps.map(it => Step { ..it, at: it.at - it.at % unit }),
    resolution_ms: timing.tick,
    halt_ms: timing.halt,
  }
}

pub fn random_log(edit rng: Rng, start: Moment, timing: Timing) -> Log {
  var steps = first_steps(edit rng, start)
  for _ in 0..rng.below(60) {
    add_any_step(edit rng, edit steps, timing)
    if rng.below(30) == 0 { add_reset(edit rng, edit steps, timing) }
    if rng.below(30) == 0 { add_retries(edit rng, edit steps, timing) }
  }

  logged(edit rng, steps, timing)
}

fn add(edit steps: List<Step>, after_ms: Int, what: Str) {
  steps.push(Step { at: steps[steps.size - 1].at + after_ms, what })
}

// An operator clears some alarms and restarts. Some come back, and the machine soon stops again.
fn add_reset(edit rng: Rng, edit steps: List<Step>, timing: Timing) {
  codes = ["A", "B", "C"]
  add(edit steps, gap(edit rng, timing), "stop")
  for code in rng.sample(codes, 2) { add(edit steps, gap(edit rng, timing), "-{code}") }
  add(edit steps, 10_000 + gap(edit rng, timing), "start")
  for code in rng.sample(codes, 2) { add(edit steps, rng.below(2000), "+{code}") }
  add(edit steps, rng.below(3000), "stop")
}

// Two faults stop the machine, and an operator restarts it again and again. Now and then an alarm
// comes or goes, often at the very time of a start or a stop.
fn add_retries(edit rng: Rng, edit steps: List<Step>, timing: Timing) {
  Timing { tick, halt } = timing
  for what in ["-D", "-E", "start"] { add(edit steps, 0, what) }
  add(edit steps, 15_000 + halt + tick, "+D")
  add(edit steps, pick(edit rng, [0, tick - 1, tick]), "+E")
  add(edit steps, rng.below(1000), "stop")
  for _ in 0..rng.between(1, 5) {
    for switch in ["start", "stop"] {
      while rng.below(3) == 0 {
        what = pick(edit rng, ["+A", "-A", "+D", "-D", "+E", "-E"])
        add(edit steps, pick(edit rng, [0, 1, gap(edit rng, timing)]), what)
      }

      add(edit steps, pick(edit rng, [0, 0, 1, gap(edit rng, timing)]), switch)
    }
  }
}

// D comes in production or else in the halt. It's reset at about each restart, and is back after a
// short spell of normal production, mostly soon enough to count as flicker.
fn add_short_runs(edit rng: Rng, edit steps: List<Step>, timing: Timing) {
  Timing { tick, halt } = timing
  for what in ["-D", "start"] { add(edit steps, 0, what) }
  add(edit steps, 15_000 + halt + tick, "+D")
  add(edit steps, halt + rng.below(2), "stop")
  for _ in 0..rng.between(1, 5) {
    restart = steps[steps.size - 1].at + gap(edit rng, timing)
    cleared = restart + pick(edit rng, [-1000, -1, 0, 0, 0, 1])
    back = cleared + pick(edit rng, [2000, 5000, 9999 + tick, 9999 + tick, 10_000 + tick])
    stop = back + halt - pick(edit rng, [0, 0, 500])
    steps.append([
      Step { at: restart, what: "start" },
      Step { at: cleared, what: "-D" },
      Step { at: back, what: "+D" },
      Step { at: stop, what: "stop" },
    ])

    // Now and then it pulses in between, too briefly for the clock to measure.
    if rng.below(6) == 0 {
      at = restart + rng.below(2)
      steps.append([Step { at, what: "+D" }, Step { at, what: "-D" }])
    }

    steps.sort_by(it => it.at)
  }
}

// Alarms come and go while the machine stands, from about the last moment for a candidate on. Then
// a restart fails, or only just doesn't.
fn add_idle_faults(edit rng: Rng, edit steps: List<Step>, timing: Timing) {
  Timing { tick, halt } = timing
  whats = ["+A", "+B", "+C", "+D", "-A", "-B", "-C", "-D"]
  for what in rng.sample(whats[4..], 3) + ["start"] { add(edit steps, 0, what) }
  add(edit steps, 15_000 + halt + tick, pick(edit rng, whats))
  add(edit steps, rng.below(1000), "stop")
  for _ in 0..rng.between(1, 4) {
    add(edit steps, max(2001, tick) - rng.below(2), pick(edit rng, whats[..4]))
    for _ in 0..rng.below(4) {
      add(edit steps, gap(edit rng, timing), pick(edit rng, whats))
    }

    add(edit steps, pick(edit rng, [0, 1, gap(edit rng, timing)]), "start")
    run = pick(edit rng, [0, 500, 500, halt, halt + 1])
    early = pick(edit rng, [0, run / 2, run])
    add(edit steps, early, pick(edit rng, whats))
    add(edit steps, run - early, "stop")
  }
}

// A log in which a stoppage's candidates often depend on the stoppages before it.
pub fn log_with_restarts(edit rng: Rng, start: Moment, timing: Timing) -> Log {
  var steps = first_steps(edit rng, start)
  for _ in 0..rng.between(2, 6) {
    match rng.below(6) {
      0..=1 => add_short_runs(edit rng, edit steps, timing)
      2..=3 => add_idle_faults(edit rng, edit steps, timing)
      4 => add_retries(edit rng, edit steps, timing)
      else => for _ in 0..rng.below(6) { add_any_step(edit rng, edit steps, timing) }
    }
  }

  logged(edit rng, steps, timing)
}

// The codes come in their usual order, though now and then one is missing or two are swapped.
fn add_flood(edit rng: Rng, edit steps: List<Step>, timing: Timing, usual: [Text], stops: Bool) {
  Timing { tick, halt } = timing
  var codes = usual.filter(_ => rng.below(12) > 0)
  if rng.below(12) == 0 { codes.reverse() }
  add(edit steps, rng.below(1000), "start")
  for i, code in codes {
    after_ms = if i == 0 {
      15_000 + halt + tick
    } else {
      pick(edit rng, [0, tick - 1, tick, tick, 300])
    }

    add(edit steps, after_ms, "+{code}")
  }

  if stops { add(edit steps, rng.below(2000), "stop") }
  for code in codes { add(edit steps, rng.below(2000), "-{code}") }
  if not stops { add(edit steps, 120_000, "start") }
}

// A log with enough repetition to teach followers and to make nuisances.
fn log_with_habits(
  edit rng: Rng,
  start: Moment,
  timing: Timing,
  usual: [Text],
  stops: Bool,
) -> Log {
  var steps = first_steps(edit rng, start)
  for _ in 0..rng.between(4, 14) {
    match rng.below(10) {
      0..=5 => add_flood(edit rng, edit steps, timing, usual, stops)
      6 => for _ in 0..rng.between(4, 12) {
        add(edit steps, pick(edit rng, [0, 500, 9999 + timing.tick]), "+C")
        add(edit steps, rng.below(100), "-C")
      }
      7 => {
        code = pick(edit rng, ["A", "B", "C"])
        add(edit steps, 0, "+{code}")
        add(edit steps, 3_600_000 + rng.between(-1, 1), "-{code}")
      }
      else => for _ in 0..rng.below(10) { add_any_step(edit rng, edit steps, timing) }
    }
  }

  logged(edit rng, steps, timing)
}

// Each run has A, mostly just too early for the stop to count against it, and often the stoppage
// has it too, mostly just too late. So A is on the edge of being harmless.
pub fn log_with_warnings(edit rng: Rng, start: Moment, timing: Timing) -> Log {
  var steps = first_steps(edit rng, start)
  for _ in 0..rng.between(10, 14) {
    for what in ["-A", "start"] { add(edit steps, 0, what) }
    add(edit steps, 10_000 + timing.tick, "+A")
    add(edit steps, 0, "-A")
    add(edit steps, if rng.below(10) > 0 { 120_001 } else { pick(edit rng, [0, 120_000]) }, "stop")
    if rng.below(2) == 0 {
      add(edit steps, max(2001, timing.tick) - (if rng.below(10) > 0 { 0 } else { 1 }), "+A")
    }

    add(edit steps, pick(edit rng, [0, 1, 1, 30_000]), "-A")
  }

  Log { steps, resolution_ms: timing.tick, halt_ms: timing.halt }
}

// Some serial numbers, customers and models are the beginnings of others.
pub fn random_fleet(edit rng: Rng, start: Moment) -> List<Machine> {
  codes: List<Text> = ["A", "B", "D", "E"]
  (usual, stops) = (rng.sample(codes, rng.between(2, 4)), rng.below(4) > 0)
  var drawn = timings(edit rng) + [Timing { tick: 1, halt: 5000 }], fleet = List<Machine>()
  rng.shuffle(edit drawn[..3])
  for i, (serial, customer, model) in [
    ("m1", "adler", "FZ-50"),
    ("m10", "adler-2", "FZ-50"),
    ("m11", "adler", "FZ-50"),
    ("m2", "adler", "FZ-500"),
  ] {
    log = log_with_habits(edit rng, start, drawn[i], usual, stops)
    fleet.push(Machine { serial, customer, model, log })
  }

  fleet
}

// Its working time mostly begins and ends in the minutes of the log's steps.
pub fn with_calendar(edit rng: Rng, log: Log) -> Log {
  zone = pick(edit rng, odd_zones)
  Log { ..log, calendar: random_calendar(edit rng, zone, log.steps.map(it => it.at)) }
}

fn edge(edit rng: Rng, log: Log) -> Int {
  offset = gap(edit rng, Timing { tick: log.resolution_ms, halt: log.halt_ms })
  pick(edit rng, log.steps).at + pick(edit rng, [offset, -offset])
}

pub fn random_span(edit rng: Rng, log: Log) -> Span {
  (one, other) = (edge(edit rng, log), edge(edit rng, log))
  Span { from: min(one, other), to: max(one, other) }
}

// A controller's reset, at any time, which clears again each code that the log shows as cleared.
pub fn repeated_clearings(edit rng: Rng, log: Log) -> List<Step> {
  at = edge(edit rng, log)
  ["A", "B", "C", "D", "E"].filter_map(code => {
    last = try log.steps.last_where(it => it.at <= at and it.what[1..] == code)
    if last.what == "-{code}" { Step { ..last, at } } else { none }
  })
}

// A report on a model has the most to show if its period is long, so half of its edges are far out.
pub fn random_fleet_span(edit rng: Rng, fleet: [Machine]) -> Span {
  times = fleet.flat_map(it => it.log.steps.map(step => step.at))
  near = random_span(edit rng, pick(edit rng, fleet).log)
  Span {
    from: pick(edit rng, [near.from, min(near.from, times.min() else 0)]),
    to: pick(edit rng, [near.to, max(near.to, times.max() else 0)]),
  }
}

// One to three codes, in any order and perhaps repeated. If it can be, the first is one that's
// blamed for a stoppage with several alarms.
pub fn random_ignore(edit rng: Rng, log: Log, period: Span) -> List<Text> {
  codes: List<Text> = ["A", "B", "C", "D", "E"]
  blamed =
    log.stoppages(period).stoppages.filter(it => it.alarms.size > 1).flat_map(it => it.candidates)
  first = pick(edit rng, if blamed.is_empty() { codes } else { blamed })
  [first] + List.filled_by(rng.below(3), _ => pick(edit rng, codes))
}

// Empty reports would agree with any server's.
test "a good share of the drawn fleets have something to show in each part of the reports" {
  var shown = Map<Text, Int>()
  for seed in 0..40 {
    var rng = random.new(u64(seed))
    machines = slow_model.machines_of(random_fleet(edit rng, Moment.epoch()), none, "FZ-50")
    period = random_fleet_span(edit rng, machines)
    causes = slow_model.causes(machines, slow_model.learned(machines, period), period).causes
    var parts = Set.of(slow_model.nuisances(machines, period).nuisances.flat_map(it => it.reasons))
    if not slow_model.followers(machines, period).links.is_empty() { parts.add("links") }
    if causes.any(it => it.codes.size > 1) { parts.add("ties") }
    if causes.any(it => not it.tied_followers.is_empty()) { parts.add("tied followers") }
    for part in parts { shown.increment(part) }
  }

  expect shown.size == 6 and shown.all((_, fleets) => fleets >= 4)
}

test "a good share of the drawn calendars split a stoppage, or keep one out of the ranking" {
  var split = 0, unranked = 0
  for seed in 0..60 {
    var rng = random.new(u64(seed))
    plain = random_log(edit rng, Moment.from_seconds(1_800_000_000), timings(edit rng)[2])
    log = with_calendar(edit rng, plain)
    stoppages = log.stoppages(random_span(edit rng, log)).stoppages
    if stoppages.any(it => it.lost_ms > 0 and it.planned_ms > 0) { split += 1 }
    if stoppages.any(it => it.lost_ms == 0 and it.planned_ms > 0) { unranked += 1 }
  }

  expect split >= 6 and unranked >= 6
}

test "a good share of the drawn codes to ignore pass the blame on, or leave a stoppage unexplained" {
  var passed_on = 0, unexplained = 0
  for seed in 0..60 {
    var rng = random.new(u64(seed))
    log = random_log(edit rng, Moment.epoch(), timings(edit rng)[seed % 3])
    period = random_span(edit rng, log)
    plain = log.stoppages(period).stoppages
    for i, stoppage in log.stoppages(period, random_ignore(edit rng, log, period)).stoppages {
      if stoppage.candidates.any(it => not plain[i].candidates.has(it)) { passed_on += 1 }
      if stoppage.candidates.is_empty() and not plain[i].candidates.is_empty() { unexplained += 1 }
    }
  }

  expect passed_on >= 6 and unexplained >= 6
}
