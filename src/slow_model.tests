// A slow, plain reading of README.md and NOTES.md, to compare the server with. It looks at a
// machine's whole log, whatever the period, and shares no code or constant with the server. Times
// are in milliseconds.
import json { Json }
import ./slow_calendar { Calendar, minute_ms }

// `what` is "start", "stop", or a code after "+" or "-".
pub data Step { at: Int, what: Text }

// The steps are in the order that they happened.
pub data Log { steps: List<Step>, resolution_ms: Int, halt_ms: Int, calendar: Calendar? = none }

pub data Span { from: Int, to: Int }

fn Span.has(self, at: Int) -> Bool { @from <= at < @to }

const never_ends = Int.max_value()

fn Step.is_switch(self) -> Bool { @what == "start" or @what == "stop" }
fn Step.is_on(self) -> Bool { @what.starts_with("+") }

// The starts and stops, less those that repeat the one before.
fn Log.switches(self) -> List<Step> {
  var switches = @steps.filter(it => it.is_switch())
  switches.dedup_by(it => it.what == "stop")
  switches
}

fn is_stopped(switches: [Step], at: Int) -> Bool {
  switches.last_where(it => it.at <= at)?.what == "stop"
}

// Nothing is known of the time before a log's first start, so that passes for normal production.
fn is_normal(switches: [Step], halt_ms: Int, at: Int) -> Bool {
  if switches.first() is some(first) and first.what == "start" and at < first.at { return true }
  not is_stopped(switches, at)
    and not switches.any(it => it.what == "stop" and at < it.at <= at + halt_ms)
}

// Normal production can only begin at a start, so those are the only later times to try.
fn has_normal(switches: [Step], halt_ms: Int, span: Span) -> Bool {
  span.from < span.to
    and (is_normal(switches, halt_ms, span.from)
      or switches.any(it => span.has(it.at) and is_normal(switches, halt_ms, it.at)))
}

fn stopped_ms(switches: [Step], span: Span) -> Int {
  if span.to <= span.from { return 0 }
  cuts = [span.from] + switches.map(it => it.at).filter(at => span.has(at)) + [span.to]
  var total = 0
  for i in 1..cuts.size {
    if is_stopped(switches, cuts[i - 1]) { total += cuts[i] - cuts[i - 1] }
  }

  total
}

fn Span.within(self, other: Span) -> Span {
  Span { from: max(@from, other.from), to: min(@to, other.to) }
}

// The period in pieces, each with whether it's working time.
fn Log.pieces(self, period: Span) -> List<(Span, Bool)> {
  calendar = @calendar else return [(period, true)]
  working = Set.of(calendar.working_minutes(period.from, period.to))
  var pieces = List<(Span, Bool)>()
  for at in period.from - period.from % minute_ms..period.to by minute_ms {
    minute = Span { from: at, to: at + minute_ms }.within(period)
    if pieces.last()?.1 == working.has(at) {
      pieces[pieces.size - 1].0.to = minute.to
    } else {
      pieces.push((minute, working.has(at)))
    }
  }

  pieces
}

// One code's raisings and clearings, up to a gap that's too long for flicker. Each has its
// position in the log.
data Occurrence { code: Text, steps: List<(Int, Step)> }

fn Occurrence.first(self) -> Step { @steps[0].1 }
fn Occurrence.last(self) -> Step { @steps[@steps.size - 1].1 }

// When it was finally cleared.
fn Occurrence.end(self) -> Int {
  if @last().is_on() { never_ends } else { @last().at }
}

// The times that it went from off to on, each with its position in the log.
fn Occurrence.raises(self) -> List<(Int, Step)> {
  var changes = copy @steps
  changes.dedup_by(it => it.1.is_on())
  changes.filter(it => it.1.is_on())
}

// Whether it was up from before `from` until after `to`, with no clearing at either or in between.
fn Occurrence.is_up_throughout(self, from: Int, to: Int) -> Bool {
  @steps.last_where(it => it.1.at < from) is some((_, step))
    and step.is_on()
    and @steps.all(it => it.1.is_on() or not from <= it.1.at <= to)
}

// Whether it was really up during normal production, at some time before this one. A raising that's
// cleared at once was up for that moment, unless it's the moment of a restart.
fn Occurrence.stood(self, switches: [Step], halt_ms: Int, before: Int) -> Bool {
  not @first().is_on() or @raises().any(((position, raise)) => {
    cleared = @steps.first_where(it => it.0 > position and not it.1.is_on())?.1.at else never_ends
    restarts = switches.get(1) is not none and switches[1..].has(Step { ..raise, what: "start" })
    to = if cleared == raise.at and not restarts { cleared + 1 } else { cleared }
    has_normal(switches, halt_ms, Span { from: raise.at, to: min(to, before) })
  })
}

// It stood, or the first occurrence of its code to outlast normal production did.
fn Occurrence.is_standing(
  self,
  all: [Occurrence],
  switches: [Step],
  halt_ms: Int,
  at: Int,
) -> Bool {
  oldest = all.first_where(
    it => it.code == @code and not has_normal(switches, halt_ms, Span { from: it.end(), to: at })
  )
  @stood(switches, halt_ms, before: at)
    or (oldest is some(it) and it.stood(switches, halt_ms, before: at))
}

// In the order that they began. A repeated clearing is in none.
fn Log.occurrences(self) -> List<Occurrence> {
  var found = List<Occurrence>()
  for position, step in @steps {
    if step.is_switch() { continue }
    code = step.what[1..]
    was_cleared = @steps[..position].last_where(it => it.what[1..] == code)?.what == "-{code}"
    if was_cleared and not step.is_on() { continue }
    if found.find_last_where(it => it.code == code) is some(i)
        and found[i].end() > step.at - @resolution_ms - 10_000 {
      found[i].steps.push((position, step))
    } else {
      found.push(Occurrence { code, steps: [(position, step)] })
    }
  }

  found
}

pub data Raised { code: Text, first_raised_at: Moment, raises: Int }

pub data Stoppage {
  start: Moment,
  end: Moment?,
  lost_ms: Int,
  planned_ms: Int,
  candidates: List<Text>,
  standing: List<Text>,
  alarms: List<Raised>,
}

pub data Stoppages is Json {
  ignored: List<Text>,
  lost_ms: Int,
  planned_ms: Int,
  working_ms: Int,
  stoppages: List<Stoppage>,
}

data Raise { position: Int, at: Int, code: Text, is_new: Bool }

fn distinct(codes: [Text]) -> List<Text> { Set.of(codes).keys() }

// Whether an alarm that comes this long after a stop is too late to be its candidate.
fn is_too_late(after_ms: Int, tick: Int) -> Bool { after_ms > 2000 and after_ms >= tick }

pub fn Log.stoppages(self, period: Span, ignore: [Text] = []) -> Stoppages {
  (switches, occurrences, tick) = (@switches(), @occurrences(), @resolution_ms)
  pieces = @pieces(period)
  working = pieces.filter(it => it.1).map(it => it.0)
  idle = pieces.filter(it => not it.1).map(it => it.0)
  var stoppages = List<Stoppage>(), candidates = List<Text>()
  for i, stop in switches {
    if stop.what != "stop" { continue }
    (start, end) = (stop.at, switches.get(i + 1)?.at else never_ends)
    halt = if i == 0 { start - @halt_ms } else { max(start - @halt_ms, switches[i - 1].at) }
    var raises = List<Raise>()
    for occurrence in occurrences {
      for (position, step) in occurrence.raises() {
        if step.at < halt or (step.at >= end and step.at > start) { continue }
        is_new = not occurrence.is_standing(occurrences, switches, @halt_ms, step.at)
        raises.push(Raise { position, at: step.at, code: occurrence.code, is_new })
      }
    }

    raises.sort_by(it => it.position)
    var new = raises
      .filter(it => it.is_new and not is_too_late(it.at - start, tick))
      .map(it => (it.at, it.code))
    var arisen = List<Text>()
    if switches.get(i - 1) is some(restart) and start - restart.at <= @halt_ms {
      for it in occurrences {
        if not it.is_up_throughout(restart.at, start)
            or it.is_standing(occurrences, switches, @halt_ms, restart.at) {
          continue
        }

        if candidates.has(it.code) { new.push((restart.at, it.code)) }
        if switches.get(i - 2) is some(before) and is_too_late(it.first().at - before.at, tick) {
          arisen.push(it.code)
        }
      }
    }

    // An alarm comes next once all that were clearly before it are ignored.
    first = new.filter(((at, code)) => {
      not ignore.has(code)
        and new.all(((other, its_code)) => at - other < tick or ignore.has(its_code))
    })

    if first.any(it => candidates.has(it.1)) { arisen.clear() }
    candidates = distinct(first.map(it => it.1) + arisen.filter(it => not ignore.has(it))).sorted()
    lost_ms = working.sum(it => stopped_ms(switches, it.within(Span { from: start, to: end })))
    planned_ms = idle.sum(it => stopped_ms(switches, it.within(Span { from: start, to: end })))
    if lost_ms == 0 and planned_ms == 0 and not period.has(start) { continue }

    standing = occurrences.filter(
      it => it.first().at <= start
        and it.end() >= halt
        and it.is_standing(occurrences, switches, @halt_ms, start)
    )

    stoppages.push(Stoppage {
      start: Moment.from_ms(start),
      end: if end == never_ends { none } else { Moment.from_ms(end) },
      lost_ms,
      planned_ms,
      candidates,
      standing: distinct(standing.map(it => it.code)).filter(it => not candidates.has(it)).sorted(),
      alarms: distinct(raises.map(it => it.code)).map(code => {
        own = raises.filter(it => it.code == code)
        Raised { code, first_raised_at: Moment.from_ms(own[0].at), raises: own.size }
      }),
    })
  }

  Stoppages {
    ignored: distinct(ignore).sorted(),
    lost_ms: working.sum(it => stopped_ms(switches, it)),
    planned_ms: idle.sum(it => stopped_ms(switches, it)),
    working_ms: working.sum(it => it.to - it.from),
    stoppages,
  }
}

pub data FloodAlarm { code: Text, raised_at: Moment, cleared_at: Moment?, raises: Int }
pub data Flood { alarms: List<FloodAlarm> }
pub data Floods is Json { floods: List<Flood> }

fn Occurrence.is_raised_in(self, period: Span) -> Bool {
  @first().is_on() and period.has(@first().at)
}

fn Occurrence.raises_in(self, period: Span) -> Int { @raises().count(it => period.has(it.1.at)) }

pub fn Log.floods(self, period: Span) -> Floods {
  raised = @occurrences().filter(it => it.is_raised_in(period))
  var floods = List<Flood>()
  for i, occurrence in raised {
    at = occurrence.first().at
    if raised[..i].all(it => at - it.first().at - @resolution_ms >= 5000) {
      floods.push(Flood { alarms: [] })
    }

    floods[floods.size - 1].alarms.push(FloodAlarm {
      code: occurrence.code,
      raised_at: Moment.from_ms(at),
      cleared_at: if occurrence.end() < period.to {
        Moment.from_ms(occurrence.end())
      } else {
        none
      },
      raises: occurrence.raises_in(period),
    })
  }

  Floods { floods }
}

pub data Machine { serial: Text, customer: Text, model: Text, log: Log }

// Those of a model that a customer sees, or with none an engineer.
pub fn machines_of(fleet: [Machine], customer: Str?, model: Str) -> List<Machine> {
  fleet.filter(it => it.model == model and (customer is none or customer == it.customer[..]))
}

pub data Nuisance {
  code: Text,
  reasons: List<Text>,
  raises: Int,
  occurrences: Int,
  in_normal_production: Int,
  longest_standing_ms: Int,
  machines: List<Text>,
}

pub data Nuisances is Json { nuisances: List<Nuisance> }

// What one occurrence did in a period.
data Appearance {
  serial: Text,
  code: Text,
  raises: Int,
  began: Bool,
  is_normal: Bool,
  is_left_out: Bool,
  ran_on: Bool,
  stood_ms: Int,
}

fn Machine.appearances(self, period: Span) -> List<Appearance> {
  switches = @log.switches()
  all = @log.occurrences().map(it => {
    at = it.first().at
    stop = switches.last_where(switch => switch.at <= at and switch.what == "stop")
    up = Span { from: max(at, period.from), to: min(it.end(), period.to) }
    Appearance {
      serial: @serial,
      code: it.code,
      raises: it.raises_in(period),
      began: it.is_raised_in(period),
      is_normal: is_normal(switches, @log.halt_ms, at),
      is_left_out: is_stopped(switches, at)
        and is_too_late(at - (stop?.at else at), @log.resolution_ms),
      ran_on: not is_stopped(switches, at)
        and not switches.any(switch => switch.what == "stop" and 0 <= switch.at - at <= 120_000),
      stood_ms: max(up.to - up.from, 0) - stopped_ms(switches, up),
    }
  })

  all.filter(it => it.raises > 0 or it.stood_ms > 0)
}

pub fn nuisances(machines: [Machine], period: Span) -> Nuisances {
  all = machines.flat_map(it => it.appearances(period))
  var found = List<Nuisance>()
  for code in distinct(all.map(it => it.code)).sorted() {
    own = all.filter(it => it.code == code)
    (raises, occurrences) = (own.sum(it => it.raises), own.count(it => it.began))
    in_normal_production = own.count(it => it.began and it.is_normal)
    longest_standing_ms = own.map(it => it.stood_ms).max() else 0

    var reasons = List<Text>()
    if raises >= occurrences + 10 and raises >= 2 * occurrences { reasons.push("flickering") }
    rest = own.filter(it => it.began and not it.is_left_out)
    ran_on = rest.count(it => it.ran_on)
    if ran_on >= 10 and 100 * ran_on / rest.size >= 90 { reasons.push("harmless") }
    if longest_standing_ms >= 60 * 60 * 1000 { reasons.push("standing") }
    if reasons.is_empty() { continue }
    found.push(Nuisance {
      code,
      reasons,
      raises,
      occurrences,
      in_normal_production,
      longest_standing_ms,
      machines: distinct(own.map(it => it.serial)).sorted(),
    })
  }

  Nuisances { nuisances: found.sorted_by(it => -it.raises) }
}

pub data Link {
  leader: Text,
  follower: Text,
  leader_floods: Int,
  after: Int,
  tied: Int,
  before: Int,
}

pub data Followers is Json { links: List<Link> }

// No drawn flood comes near 200 codes, so that limit is left to followers.tests.
fn Flood.onset(self, code: Str) -> Int? {
  alarm = try @alarms.first_where(it => it.code == code)
  alarm.raised_at.ms()
}

pub fn followers(machines: [Machine], period: Span) -> Followers {
  floods = machines.flat_map(
    it => it.log.floods(period).floods.map(flood => (flood, it.log.resolution_ms))
  )
  codes = distinct(floods.flat_map(it => it.0.alarms.map(alarm => alarm.code))).sorted()
  var links = List<Link>()
  for leader in codes {
    for follower in codes {
      // In each flood that has both, by how many whole ticks the follower came later.
      lags = floods.filter_map(
        ((flood, tick)) => some(((try flood.onset(follower)) - (try flood.onset(leader))) / tick)
      )
      link = Link {
        leader,
        follower,
        leader_floods: floods.count(it => it.0.onset(leader) is not none),
        after: lags.count(it => it > 0),
        tied: lags.count(it => it == 0),
        before: lags.count(it => it < 0),
      }

      if link.after >= 5
          and 100 * (link.after + link.tied) / link.leader_floods >= 80
          and 100 * link.after / (link.after + link.before) >= 90 {
        links.push(link)
      }
    }
  }

  Followers { links }
}

// What these machines teach for a report on the period.
pub fn learned(machines: [Machine], period: Span) -> List<Link> {
  day = 24 * 60 * 60 * 1000
  from = max(min(period.from, period.to - 30 * day), period.to - 90 * day)
  followers(machines, Span { from, to: period.to }).links
}

pub fn likely(candidates: [Text], links: [Link]) -> List<Text> {
  among = links.filter(it => candidates.has(it.leader))
  candidates.filter(code => {
    not among.any(link => link.follower == code and among.all(it => it.follower != link.leader))
  })
}

pub data Cause {
  codes: List<Text>,
  tied_followers: List<Text>,
  lost_ms: Int,
  stoppages: Int,
  machines: List<Text>,
  open_ms: Int,
  open_machines: List<Text>,
}

pub data Unexplained { lost_ms: Int, stoppages: Int, open_ms: Int, open_machines: List<Text> }

pub data Causes is Json {
  ignored: List<Text>,
  lost_ms: Int,
  planned_ms: Int,
  working_ms: Int,
  causes: List<Cause>,
  unexplained: Unexplained,
}

data Blamed { serial: Text, stoppage: Stoppage, codes: List<Text> }

fn open_ms(all: [Blamed]) -> Int {
  all.filter(it => it.stoppage.end is none).sum(it => it.stoppage.lost_ms)
}

fn open_machines(all: [Blamed]) -> List<Text> {
  distinct(all.filter(it => it.stoppage.end is none).map(it => it.serial)).sorted()
}

pub fn causes(machines: [Machine], links: [Link], period: Span, ignore: [Text] = []) -> Causes {
  lists = machines.map(it => it.log.stoppages(period, ignore))
  var all = List<Blamed>()
  for i, machine in machines {
    for stoppage in lists[i].stoppages {
      start = stoppage.start.ms()
      began_in_work =
        period.has(start) and machine.log.pieces(Span { from: start, to: start + 1 })[0].1
      if stoppage.lost_ms == 0 and not began_in_work { continue }
      all.push(Blamed {
        serial: machine.serial,
        stoppage,
        codes: likely(stoppage.candidates, links),
      })
    }
  }

  places = Set.of(all.map(it => it.codes).filter(it => not it.is_empty())).keys().sorted()
  found = places.map(codes => {
    own = all.filter(it => it.codes == codes)
    candidates = distinct(own.flat_map(it => it.stoppage.candidates))
    Cause {
      codes,
      tied_followers: candidates.filter(it => not codes.has(it)).sorted(),
      lost_ms: own.sum(it => it.stoppage.lost_ms),
      stoppages: own.size,
      machines: distinct(own.map(it => it.serial)).sorted(),
      open_ms: open_ms(own),
      open_machines: open_machines(own),
    }
  })

  unexplained = all.filter(it => it.stoppage.candidates.is_empty())
  Causes {
    ignored: distinct(ignore).sorted(),
    lost_ms: lists.sum(it => it.lost_ms),
    planned_ms: lists.sum(it => it.planned_ms),
    working_ms: lists.sum(it => it.working_ms),
    causes: found.sorted_by(it => -it.lost_ms),
    unexplained: Unexplained {
      lost_ms: unexplained.sum(it => it.stoppage.lost_ms),
      stoppages: unexplained.size,
      open_ms: open_ms(unexplained),
      open_machines: open_machines(unexplained),
    },
  }
}
