// A slow, plain reading of the rules, to compare the server with. It looks at the whole log, second
// by second, and shares no code with the server.
import json { Json }
import random

// `what` is "start", "stop", or a code after "+" or "-".
pub data Step { second: Int, what: Text }

// The gaps lie on both sides of each threshold, and several steps often share a second.
pub fn random_steps(edit rng: random.Rng) -> List<Step> {
  gaps = [0, 0, 0, 0, 1, 1, 1, 2, 2, 3, 4, 5, 6, 10, 11, 30]
  whats = ["start", "start", "stop", "stop", "+A", "-A", "+B", "-B", "+C", "-C"]
  var steps = List<Step>(), second = 0
  for _ in 0..rng.below(60) {
    second += gaps[rng.below(gaps.size)]
    steps.push(Step { second, what: whats[rng.below(whats.size)] })
  }

  steps
}

// What's compared of each stoppage in a reply.
pub data Summary is Json {
  lost_ms: Int,
  candidates: List<Text>,
  standing: List<Text>,
  alarms: List<Counted>,
}

pub data Counted { code: Text, raises: Int }
pub data Report is Json { lost_ms: Int, stoppages: List<Summary> }

pub data Log { steps: List<Step>, resolution_ms: Int }

fn Step.is_switch(self) -> Bool { @what == "start" or @what == "stop" }

// The last start or stop among the first `count` steps.
fn Log.last_switch(self, count: Int) -> Text? {
  @steps[..count].last_where(it => it.is_switch())?.what
}

// These two are about the time from `second` to the next.
fn Log.is_stopped(self, second: Int) -> Bool {
  @last_switch(@steps.count(it => it.second <= second)) == "stop"
}

fn Log.is_normal(self, second: Int) -> Bool {
  if @steps.first_where(it => it.is_switch()) is some(first)
      and first.what == "start"
      and second < first.second {
    return true
  }

  not @is_stopped(second)
    and not @steps.any(it => it.what == "stop" and second < it.second <= second + 5)
}

// The position of the step before this one that has the same code.
fn Log.previous(self, i: Int) -> Int? {
  @steps[..i].find_last_where(it => not it.is_switch() and it.what[1..] == @steps[i].what[1..])
}

fn Log.is_raise(self, i: Int) -> Bool {
  @steps[i].what.starts_with("+")
    and not (@previous(i) is some(j) and @steps[j].what.starts_with("+"))
}

// The first step of the occurrence that this step belongs to.
fn Log.origin(self, i: Int) -> Int {
  j = @previous(i) else return i
  was_off_ms = (@steps[i].second - @steps[j].second) * 1000 - @resolution_ms
  if @steps[j].what.starts_with("+") or was_off_ms < 10_000 { @origin(j) } else { i }
}

// Whether this step's occurrence was up during normal production, at some time before `second`.
fn Log.stood(self, i: Int, second: Int) -> Bool {
  origin = @steps[@origin(i)]
  origin.what.starts_with("-") or positions(origin.second, second).any(it => @is_normal(it))
}

fn positions(from: Int, to: Int) -> List<Int> { List.filled_by(max(to - from, 0), i => from + i) }

fn Log.summary(self, stop: Int, end: Int, from: Int, to: Int) -> Summary {
  all = positions(0, @steps.size)
  start = @steps[stop].second
  restart =
    all.last_where(i => i < stop and @steps[i].what == "start" and @last_switch(i) != "start")
  halt = if restart is some(i) { max(start - 5, @steps[i].second) } else { start - 5 }

  raises = all.filter(
    i => @is_raise(i)
      and halt <= @steps[i].second
      and (@steps[i].second < end or @steps[i].second <= start)
  )
  new = raises.filter(i => {
    late_ms = (@steps[i].second - start) * 1000
    (late_ms <= 2000 or late_ms < @resolution_ms) and not @stood(i, @steps[i].second)
  })

  first = new.filter(
    i => not new.any(j => (@steps[i].second - @steps[j].second) * 1000 >= @resolution_ms)
  )

  standing = all.filter(i => {
    if @steps[i].is_switch() or @origin(i) != i or @steps[i].second > start { return false }
    last = @steps[all.last_where(j => not @steps[j].is_switch() and @origin(j) == i) else i]
    (last.what.starts_with("+") or last.second >= halt) and @stood(i, start)
  })

  codes = raises.map(i => Text(@steps[i].what[1..]))
  Summary {
    lost_ms: positions(from, to).count(second => start <= second < end and @is_stopped(second))
      * 1000,
    candidates: Set.of(first.map(i => Text(@steps[i].what[1..]))).keys().sorted(),
    standing: standing.map(i => Text(@steps[i].what[1..])).sorted(),
    alarms: Set.of(codes)
      .keys()
      .map(code => Counted { code, raises: codes.count(it => it == code) }),
  }
}

pub fn Log.report(self, from: Int, to: Int) -> Report {
  var stoppages = List<Summary>()
  for i, step in @steps {
    if step.what != "stop" or @last_switch(i) == "stop" { continue }
    end = @steps[i..].first_where(it => it.what == "start")?.second else Int.max_value()
    summary = @summary(i, end, from, to)
    if summary.lost_ms > 0 or from <= step.second < to { stoppages.push(summary) }
  }

  Report { lost_ms: positions(from, to).count(second => @is_stopped(second)) * 1000, stoppages }
}
