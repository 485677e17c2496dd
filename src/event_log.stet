// What the machines have reported. Only this module touches these tables, and each of its functions
// asks for a permission from access.stet.
import error
import server/saved_state { Tx }
import server/store
import ./access { Reporter }
import ./analysis/period { Millis }
import ./names { Code }

// These keep one broken machine from filling the disk, or from slowing every report on its model.
const max_codes = 10_000
const max_events_a_day = 1_000_000

pub type Happening = raised(Code) | cleared(Code) | stopped | started

fn Happening.code(self) -> Str? {
  match self {
    :raised(code) | :cleared(code) => code
    :stopped | :started => none
  }
}

// `seq` is the event's number in the machine's own log. It orders events with the same timestamp,
// such as an alarm's raising and clearing. It says nothing of causes, since a controller numbers
// the alarms of one scan in whatever order it reads them.
pub data Event { at: Millis, seq: Int, what: Happening }

// A serial number, a time and a `seq`.
type EventKey = (Text, Int, Int)

data EventIndexes { switches: store.Index<EventKey>, by_code: store.Index<(Text, Text, Int, Int)> }

EventIndexes is store.Indexes<EventKey, Happening> {
  fn add_keys(edit self, key: EventKey, what: Happening) {
    (serial, at, seq) = key
    if what.code() is some(code) {
      @by_code.add((serial, code, at, seq))
    } else {
      @switches.add(key)
    }
  }
}

// How many events a machine has added on the day of its last post, by the server's clock.
data Intake { day: Moment, events: Int }

pub type EventLog {
  events: store.Table<EventKey, Happening, store.OnDisk, EventIndexes> = store.Table(),
  codes: store.Table<(Text, Text), (), store.OnDisk> = store.Table(),  // each machine's codes
  intake: store.Table<Text, Intake> = store.Table(),
}

pub EventLog is store.Tables

pub fn EventLog.new() -> EventLog { EventLog {} }

// Saves the events that aren't saved yet, and returns how many those were. Call it in a change, so
// that a refusal saves none.
pub fn EventLog.add(edit self, reporter: Reporter, batch: [Event], now: Moment) -> Int {
  serial = reporter.serial
  var added = 0
  for position, event in batch {
    key: EventKey = (serial, event.at, event.seq)
    if @events.get(key) is some(saved) {
      if saved == event.what { continue }
      fail error.conflict(
        "events[{position}] has the time and seq of a different event.",
        code: "event_differs",
      )
    }

    @events.insert(key, event.what)
    if event.what.code() is some(code) { @note_code(serial, code) }
    added += 1
  }

  if added > 0 { @count_intake(serial, added, now) }
  added
}

fn EventLog.note_code(edit self, serial: Str, code: Str) {
  if @codes.has((serial, code)) { return }
  if @codes.count_under(serial) >= max_codes {
    fail error.conflict("A machine may use {max_codes} different codes.", code: "too_many_codes")
  }

  @codes.insert((serial, code), ())
}

fn EventLog.count_intake(edit self, serial: Str, added: Int, now: Moment) {
  day = now.round_down(24h)
  so_far = if @intake.get(serial) is some(intake) and intake.day == day { intake.events } else { 0 }
  if so_far + added > max_events_a_day {
    fail error.new(
      429,
      "A machine may add {max_events_a_day} events a day.",
      code: "too_many_events",
    )
  }

  @intake.put(serial, Intake { day, events: so_far + added })
}

// The log's part of `State.rules`. `reporting` is the machine whose key made the change, if any.
pub fn EventLog.guard_rules(self, before: EventLog, reporting: Str?, edit tx: Tx) {
  tx.guard_rule(
    "an event is never changed or removed",
    @events.all_old_rows(before.events, _ => false),
  )

  own_events = @events.all_changes(before.events, (key, _, _) => reporting == key.0[..])
  tx.guard_rule("only a machine's own key reports for it", own_events)
}
