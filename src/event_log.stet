// What the machines have reported. Only this module touches these tables, and each function that
// adds or reads events asks for a permission from access.stet. reading.stet decides which events a
// report needs.
import error
import server/saved_state { Tx }
import server/store
import ./access { Reporter, Visible }
import ./analysis/period { Millis }
import ./analysis/stoppages { Switch }
import ./names { Code }

// These limit how fast one broken machine can fill the disk, or slow the reports on its model.
const max_codes = 10_000
const max_events_a_day = 1_000_000

pub type Happening = raised(Code) | cleared(Code) | stopped | started

fn Happening.code(self) -> Str? {
  match self {
    :raised(code) | :cleared(code) => code
    :stopped | :started => none
  }
}

// `seq` is the event's number in the machine's own log. It orders events with the same timestamp,
// such as an alarm's raising and clearing. It says nothing of causes, since a controller numbers
// the alarms of one scan in whatever order it reads them.
pub data Event { at: Millis, seq: Int, what: Happening }

// A serial number, a time and a `seq`.
type EventKey = (Text, Int, Int)

data EventIndexes { switches: store.Index<EventKey>, by_code: store.Index<(Text, Text, Int, Int)> }

EventIndexes is store.Indexes<EventKey, Happening> {
  fn add_keys(edit self, key: EventKey, what: Happening) {
    (serial, at, seq) = key
    if what.code() is some(code) {
      @by_code.add((serial, code, at, seq))
    } else {
      @switches.add(key)
    }
  }
}

// How many events a machine has added on the day of its last post, by the server's clock.
data Intake { day: Moment, events: Int }

pub type EventLog {
  events: store.Table<EventKey, Happening, store.OnDisk, EventIndexes> = store.Table(),
  codes: store.Table<(Text, Text), (), store.OnDisk> = store.Table(),  // each machine's codes
  intake: store.Table<Text, Intake> = store.Table(),
}

pub EventLog is store.Tables

pub fn EventLog.new() -> EventLog { EventLog {} }

// Saves the events that aren't saved yet, and returns how many those were. Call it in a change, so
// that a refusal saves none.
pub fn EventLog.add(edit self, reporter: Reporter, batch: [Event], now: Moment) -> Int {
  // Afterward the log has what it had and the batch, and nothing else. So it makes no difference to
  // what's saved how often events are sent, or in what order.
  claim if succeeds {
    every event in batch {
      @events.row((reporter.serial, event.at, event.seq)) == event.what
    }
  }

  claim every key: EventKey {
    identical(@events.row(key), (old @events).row(key))
      or ((old @events).row(key) is none
        and key.0 == reporter.serial
        and any event in batch { key.1 == event.at and key.2 == event.seq })
  }

  // A batch that's sent again is accepted, even from a machine that's at its limits.
  claim if every event in batch {
    (old @events).row((reporter.serial, event.at, event.seq)) == event.what
  } {
    succeeds and result == 0
  }

  serial = reporter.serial
  var added = 0
  for position, event in batch {
    key: EventKey = (serial, event.at, event.seq)
    if @events.get(key) is some(saved) {
      if saved == event.what { continue }
      fail error.conflict(
        "events[{position}] has the time and seq of a different event.",
        code: "event_differs",
      )
    }

    @events.insert(key, event.what)
    if event.what.code() is some(code) { @note_code(serial, code) }
    added += 1
  }

  if added > 0 { @count_intake(serial, added, now) }
  added
}

fn EventLog.note_code(edit self, serial: Str, code: Str) {
  if @codes.has((serial, code)) { return }
  if @codes.count_under(serial) >= max_codes {
    fail error.conflict("A machine may use {max_codes} different codes.", code: "too_many_codes")
  }

  @codes.insert((serial, code), ())
}

fn EventLog.count_intake(edit self, serial: Str, added: Int, now: Moment) {
  day = now.round_down(24h)
  so_far = if @intake.get(serial) is some(intake) and intake.day == day { intake.events } else { 0 }
  if so_far + added > max_events_a_day {
    fail error.new(
      429,
      "A machine may add {max_events_a_day} events a day.",
      code: "too_many_events",
    )
  }

  @intake.put(serial, Intake { day, events: so_far + added })
}

// Some of one machine's starts and stops, which are read only as they're asked for.
pub type Switches { rows: store.Iter<EventKey, Happening, store.OnDisk, store.ByIndex<EventKey>> }

pub Switches is Iterator {
  fn next(edit self) -> Switch? {
    row = try @rows.next()
    Switch { at: row.key().1, is_stop: row.value() is :stopped }
  }
}

// The newest comes first.
pub fn EventLog.switches_before(self, visible: Visible, at: Millis) -> Switches {
  serial = visible.serial
  Switches { rows: @events.all_by(it => it.switches).under(serial).before((serial, at)).reversed() }
}

// The oldest comes first.
pub fn EventLog.switches_from(self, visible: Visible, at: Millis) -> Switches {
  serial = visible.serial
  Switches { rows: @events.all_by(it => it.switches).under(serial).from((serial, at)) }
}

// Calls `visit` for each raising and clearing from `from` up to `to`, or to the end of the log, in
// order. It's given the code, the time, and whether the alarm was raised.
pub fn EventLog.each_alarm_between(
  self,
  visible: Visible,
  from: Int,
  to: Int?,
  visit: fn(Str, Millis, Bool),
) {
  serial = visible.serial
  var rows = @events.all().under(serial).from((serial, from))
  if to is some(end) { rows = rows.before((serial, end)) }
  for row in take rows {
    what = row.value()
    if what.code() is some(code) { visit(code, row.key().1, what is :raised(_)) }
  }
}

// The same, for just the last raising or clearing of each code before this time.
pub fn EventLog.each_last_alarm(self, visible: Visible, before: Int, visit: fn(Str, Millis, Bool)) {
  serial = visible.serial
  var lasts = List<(Text, Millis, Bool)>()
  for (_, code) in take @codes.all().under(serial).keys() {
    earlier = @events.all_by(it => it.by_code).under((serial, code)).before((serial, code, before))
    for row in earlier.reversed().limit(1) {
      lasts.push((code, row.key().1, row.value() is :raised(_)))
    }
  }

  lasts.sort_by(it => it.1)
  for (code, at, is_raised) in lasts { visit(code, at, is_raised) }
}

// The log's part of `State.rules`. `reporting` is the machine whose key made the change, if any.
pub fn EventLog.guard_rules(self, before: EventLog, reporting: Str?, edit tx: Tx) {
  only_added = @events.all_old_rows(before.events, _ => false)
  kept_only_added = tx.keeps_rule("an event is never changed or removed", only_added)
  proved require kept_only_added

  own_events = @events.all_changes(before.events, (key, _, _) => reporting == key.0[..])
  kept_own_events = tx.keeps_rule("only a machine's own key reports for it", own_events)
  proved require kept_own_events
}
