// A machine's calendar, as it's sent, saved and shown, and the working time that it stands for. Its
// dates and times are local.
import error
import json { Json }
import time
import tzdata
import zone { LocalTime, Zone }
import ./analysis/period { Millis, Period }
import ./analysis/working_time { WorkingTime }

const day_ms = 24 * 3_600_000

pub data Calendar {
  zone: Text,
  weeks: Patterns,
  extra: Spans = [],   // overtime
  closed: Spans = [],  // holidays and maintenance, which win over everything else
}

pub Calendar is Json

pub type Patterns = List<Pattern>
  where 1 <= it.size <= 50 and has_rising_dates(it), "must be 1 to 50 patterns with rising dates"

// It's in force from its date until the next one's.
pub data Pattern { from: Date, shifts: Shifts }

fn has_rising_dates(patterns: [Pattern]) -> Bool {
  every i in 1..patterns.size { patterns[i - 1].from < patterns[i].from }
}

pub type Shifts = List<Shift> where it.size <= 30

// It belongs to the date that it starts on. If `end` isn't after `start`, it's on the next day.
pub data Shift { days: Weekdays, start: Time, end: Time }

pub type Weekday = mon | tue | wed | thu | fri | sat | sun

pub type Weekdays = List<Weekday>
  where not it.is_empty() and Set.of(it).size == it.size, "must be 1 to 7 different days"

pub type Spans = List<Span> where it.size <= 1_000

pub data Span { start: DateTime, end: DateTime }
  where (start.date, start.time.minutes) < (end.date, end.time.minutes), "must end after its start"

pub type Date = time.Date where 2015 <= it.year <= 2099, "must be in the years 2015 to 2099"

pub type MinuteOfDay = Int where 0 <= it < 24 * 60
pub data Time { minutes: MinuteOfDay }

pub Time is Shown {
  fn text(self) -> Text {
    "{(@minutes / 60).zero_pad(2)}:{(@minutes % 60).zero_pad(2)}"
  }
}

pub Time is FromText {
  misfit = "must be a time from 00:00 to 23:59, written as HH:MM"

  fn read(text: Str) -> Time? {
    if text.size != "HH:MM".size { return none }
    parsed = try time.TimeOfDay.parse(text)
    Time { minutes: parsed.hour * 60 + parsed.minute }
  }
}

pub data DateTime { date: Date, time: Time }

pub DateTime is Shown {
  fn text(self) -> Text { "{@date}T{@time}" }
}

pub DateTime is FromText {
  misfit = "must be a local time in the years 2015 to 2099, written as YYYY-MM-DDTHH:MM"

  fn read(text: Str) -> DateTime? {
    (date, rest) = text.cut('T')
    DateTime { date: try Date.of(try time.Date.parse(date)), time: try Time.read(try rest) }
  }
}

// This isn't part of the type, so that saved data opens whichever zones a later build knows.
pub fn Calendar.check_zone(self) {
  if tzdata.load(@zone) is none {
    fail error.bad_request("`zone` must be an IANA name, such as Europe/Berlin.")
  }
}

pub fn Calendar.working_time(self, period: Period) -> WorkingTime {
  clocks = tzdata.load(@zone) else panic("the zone was checked when the calendar was set")
  var scheduled = @shifts_around(period, clocks)
  scheduled.append(@extra.map(it => it.placed(clocks)))
  patterns_begin = moment_of(clocks, @weeks[0].from, Time { minutes: 0 })
  if period.from < patterns_begin {
    scheduled.push(Period { from: period.from, to: patterns_begin })
  }

  WorkingTime.of(period, scheduled, closed: @closed.map(it => it.placed(clocks)))
}

// Every shift that reaches into the period, and a few on either side. Local time is less than a day
// from UTC, and a shift ends by the day after its date.
fn Calendar.shifts_around(self, period: Period, clocks: Zone) -> List<Period> {
  (first_day, last_day) = (period.from.floor_div(day_ms) - 2, period.to.floor_div(day_ms) + 1)
  var found = List<Period>()
  for day in max(first_day, @weeks[0].from.day_number())..=last_day {
    (date, next_date) = (time.Date.from_day_number(day), time.Date.from_day_number(day + 1))
    pattern = @weeks[@weeks.partition_point(it => it.from <= date) - 1]
    weekday = Weekday.all[date.weekday() - 1]
    for shift in pattern.shifts {
      if not shift.days.has(weekday) { continue }
      end_date = if shift.end.minutes > shift.start.minutes { date } else { next_date }
      found.push(Period {
        from: moment_of(clocks, date, shift.start),
        to: moment_of(clocks, end_date, shift.end),
      })
    }
  }

  found
}

fn Span.placed(self, clocks: Zone) -> Period {
  Period {
    from: moment_of(clocks, @start.date, @start.time),
    to: moment_of(clocks, @end.date, @end.time),
  }
}

// The first moment at which the clocks show this time or a later one.
fn moment_of(clocks: Zone, date: time.Date, at: Time) -> Millis {
  wall = LocalTime { date, time: time.TimeOfDay.from_ms_since_midnight(at.minutes * 60_000) }
  moment = match clocks.to_moment(wall) {
    :unique(first) | :ambiguous(first, _) => first
    :skipped(before_jump, _) =>
      clocks.next_change(before_jump) else panic("only a change skips a time")
  }

  moment.ms()
}
