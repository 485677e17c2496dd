// What the machines have reported. Only this module touches these tables, and each of its functions
// asks for a permission from access.stet.
import error
import server/saved_state { Tx }
import server/store
import ./access { Reporter, Visible }
import ./analysis/alarms { Alarms, flicker_ms }
import ./analysis/history { History }
import ./analysis/period { HaltMs, Millis, Period }
import ./analysis/stoppages { Stoppage, stoppages_of, Switch }
import ./names { Code }

// These limit how fast one broken machine can fill the disk, or slow the reports on its model.
const max_codes = 10_000
const max_events_a_day = 1_000_000

pub type Happening = raised(Code) | cleared(Code) | stopped | started

fn Happening.code(self) -> Str? {
  match self {
    :raised(code) | :cleared(code) => code
    :stopped | :started => none
  }
}

// `seq` is the event's number in the machine's own log. It orders events with the same timestamp,
// such as an alarm's raising and clearing. It says nothing of causes, since a controller numbers
// the alarms of one scan in whatever order it reads them.
pub data Event { at: Millis, seq: Int, what: Happening }

// A serial number, a time and a `seq`.
type EventKey = (Text, Int, Int)

data EventIndexes { switches: store.Index<EventKey>, by_code: store.Index<(Text, Text, Int, Int)> }

EventIndexes is store.Indexes<EventKey, Happening> {
  fn add_keys(edit self, key: EventKey, what: Happening) {
    (serial, at, seq) = key
    if what.code() is some(code) {
      @by_code.add((serial, code, at, seq))
    } else {
      @switches.add(key)
    }
  }
}

// How many events a machine has added on the day of its last post, by the server's clock.
data Intake { day: Moment, events: Int }

pub type EventLog {
  events: store.Table<EventKey, Happening, store.OnDisk, EventIndexes> = store.Table(),
  codes: store.Table<(Text, Text), (), store.OnDisk> = store.Table(),  // each machine's codes
  intake: store.Table<Text, Intake> = store.Table(),
}

pub EventLog is store.Tables

pub fn EventLog.new() -> EventLog { EventLog {} }

// Saves the events that aren't saved yet, and returns how many those were. Call it in a change, so
// that a refusal saves none.
pub fn EventLog.add(edit self, reporter: Reporter, batch: [Event], now: Moment) -> Int {
  // Afterward the log has what it had and the batch, and nothing else. So it makes no difference to
  // what's saved how often events are sent, or in what order.
  claim if succeeds {
    every event in batch {
      @events.row((reporter.serial, event.at, event.seq)) == event.what
    }
  }

  claim every key: EventKey {
    identical(@events.row(key), (old @events).row(key))
      or ((old @events).row(key) is none
        and key.0 == reporter.serial
        and any event in batch { key.1 == event.at and key.2 == event.seq })
  }

  // A batch that's sent again is accepted, even from a machine that's at its limits.
  claim if every event in batch {
    (old @events).row((reporter.serial, event.at, event.seq)) == event.what
  } {
    succeeds and result == 0
  }

  serial = reporter.serial
  var added = 0
  for position, event in batch {
    key: EventKey = (serial, event.at, event.seq)
    if @events.get(key) is some(saved) {
      if saved == event.what { continue }
      fail error.conflict(
        "events[{position}] has the time and seq of a different event.",
        code: "event_differs",
      )
    }

    @events.insert(key, event.what)
    if event.what.code() is some(code) { @note_code(serial, code) }
    added += 1
  }

  if added > 0 { @count_intake(serial, added, now) }
  added
}

fn EventLog.note_code(edit self, serial: Str, code: Str) {
  if @codes.has((serial, code)) { return }
  if @codes.count_under(serial) >= max_codes {
    fail error.conflict("A machine may use {max_codes} different codes.", code: "too_many_codes")
  }

  @codes.insert((serial, code), ())
}

fn EventLog.count_intake(edit self, serial: Str, added: Int, now: Moment) {
  day = now.round_down(24h)
  so_far = if @intake.get(serial) is some(intake) and intake.day == day { intake.events } else { 0 }
  if so_far + added > max_events_a_day {
    fail error.new(
      429,
      "A machine may add {max_events_a_day} events a day.",
      code: "too_many_events",
    )
  }

  @intake.put(serial, Intake { day, events: so_far + added })
}

// Each stoppage of the period in full, and perhaps a few more on either side. Nothing that's worked
// out is ever stored, so an event that arrives late counts just as if it had been on time.
pub fn EventLog.stoppages(self, visible: Visible, period: Period) -> List<Stoppage> {
  (serial, halt_ms) = (visible.serial, visible.machine.halt_ms)
  switches =
    @switches_before(serial, halt_ms, period.from) + @switches_from(serial, halt_ms, period)
  stoppages_of(switches, halt_ms)
}

// The period's stoppages, after any that led up to the first of them through failed restarts,
// since those hand their candidates on to it.
pub fn EventLog.stoppages_to_explain(self, visible: Visible, period: Period) -> List<Stoppage> {
  all = @stoppages(visible, period)
  first = all.first_where(it => it.is_in(period)) else return []
  all.filter(it => it.normal_until >= first.normal_until and it.start < period.to)
}

// These stoppages, with the alarms up to `to` that it takes to explain them.
pub fn EventLog.history(self, visible: Visible, stoppages: [Stoppage], to: Int?) -> History {
  lead_up = @lead_up(visible, stoppages[0])
  var history = History(visible.machine.resolution_ms, lead_up + stoppages, lead_up.size)
  @replay_alarms(visible, history.stoppages[0].normal_until, to, (code, at, is_on) => {
    if is_on { history.raise(code, at) } else { history.clear(code, at) }
  })

  history
}

// An alarm that flickers right across a spell of normal production is only standing if it was up in
// an earlier one. So this goes back for as long as one has missed them all, and returns the
// stoppage before each of those spells.
fn EventLog.lead_up(self, visible: Visible, first: Stoppage) -> List<Stoppage> {
  margin = flicker_ms + visible.machine.resolution_ms
  var found = List<Stoppage>(), until = first.normal_until, unsettled = Set<Text>()
  loop {
    nearby = @stoppages(visible, Period { from: until - margin, to: until })
    before = nearby.last_where(it => it.start < until) else break
    restart = before.end else panic("there was normal production after it")
    missing = @flickering_across(visible.serial, Period { from: restart, to: until }, margin)
    unsettled = if found.is_empty() { missing } else { unsettled.intersection(missing) }
    if unsettled.is_empty() { break }
    found.push(before)
    until = before.normal_until
  }

  found.reversed()
}

// The codes that were off for all of this spell, in a gap that may be shorter than `margin`.
fn EventLog.flickering_across(self, serial: Str, spell: Period, margin: Int) -> Set<Text> {
  var off = Set<Text>(), back = Set<Text>()
  if spell.to - spell.from >= margin { return back }
  rows = @events.all().under(serial).from((serial, spell.to - margin))
  for row in rows.before((serial, spell.from + margin)) {
    at = row.key().1
    match row.value() {
      :cleared(code) if at <= spell.from => _ = off.add(code)
      :raised(code) if at < spell.to => _ = off.swap_remove(code)
      :raised(code) if off.has(code) => _ = back.add(code)
      else => {}
    }
  }

  back
}

pub fn EventLog.alarms(self, visible: Visible, period: Period) -> Alarms {
  var alarms = Alarms(visible.machine.resolution_ms)
  @replay_alarms(visible, period.from, period.to, (code, at, is_on) => {
    if is_on { alarms.raise(code, at) } else { alarms.clear(code, at) }
  })

  alarms
}

// Passes on the raisings and clearings from `from` up to `to`, or to the end of the log. Of an
// occurrence that began earlier, it only tells that it did.
fn EventLog.replay_alarms(
  self,
  visible: Visible,
  from: Int,
  to: Int?,
  record: fn(Str, Millis, Bool),
) {
  serial = visible.serial

  // At either edge, an alarm that has just cleared may turn out to be flickering. Only the events
  // before a clearing can tell whether it has, or was cleared already.
  margin = flicker_ms + visible.machine.resolution_ms
  for event in @last_of_each_code(serial, before: from - margin) {
    if event.what.code() is some(code) { record(code, event.at, event.what is :raised(_)) }
  }

  var rows = @events.all().under(serial).from((serial, from - margin))
  if to is some(end) { rows = rows.before((serial, end + margin)) }
  for row in take rows {
    what = row.value()
    if what.code() is some(code) { record(code, row.key().1, what is :raised(_)) }
  }
}

// The starts and stops before `from`, back to the last run that had normal production.
fn EventLog.switches_before(self, serial: Str, halt_ms: HaltMs, from: Millis) -> List<Switch> {
  var switches = List<Switch>(), run_end = from
  for row in @events.all_by(it => it.switches).under(serial).before((serial, from)).reversed() {
    switch = Switch { at: row.key().1, is_stop: row.value() is :stopped }
    switches.push(switch)
    if switch.is_stop { run_end = switch.at } else if run_end - switch.at > halt_ms { break }
  }

  switches.reversed()
}

// The starts and stops in the period, and on to the next start. A stop that's soon after the period
// is among them, since its halt began inside it.
fn EventLog.switches_from(self, serial: Str, halt_ms: HaltMs, period: Period) -> List<Switch> {
  var switches = List<Switch>()
  for row in @events.all_by(it => it.switches).under(serial).from((serial, period.from)) {
    switch = Switch { at: row.key().1, is_stop: row.value() is :stopped }
    is_late = switch.at >= period.to + halt_ms
    if is_late and switch.is_stop { continue }
    switches.push(switch)
    if is_late { break }
  }

  switches
}

// This says which alarms were up at that time, however long ago they began.
fn EventLog.last_of_each_code(self, serial: Str, before: Int) -> List<Event> {
  var events = List<Event>()
  for (_, code) in @codes.all().under(serial).keys() {
    earlier = @events.all_by(it => it.by_code).under((serial, code)).before((serial, code, before))
    for row in earlier.reversed().limit(1) {
      (_, at, seq) = row.key()
      events.push(Event { at, seq, what: row.value() })
    }
  }

  events.sorted_by(event => event.at)
}

// The log's part of `State.rules`. `reporting` is the machine whose key made the change, if any.
pub fn EventLog.guard_rules(self, before: EventLog, reporting: Str?, edit tx: Tx) {
  only_added = @events.all_old_rows(before.events, _ => false)
  kept_only_added = tx.keeps_rule("an event is never changed or removed", only_added)
  proved require kept_only_added

  own_events = @events.all_changes(before.events, (key, _, _) => reporting == key.0[..])
  kept_own_events = tx.keeps_rule("only a machine's own key reports for it", own_events)
  proved require kept_own_events
}
