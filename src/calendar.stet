// A machine's calendar, as it's sent, saved and shown. Its dates and times are local.
import error
import json { Json }
import time
import tzdata

pub data Calendar {
  zone: Text,
  weeks: Patterns,
  extra: Spans = [],   // overtime
  closed: Spans = [],  // holidays and maintenance, which win over everything else
}

pub Calendar is Json

pub type Patterns = List<Pattern>
  where 1 <= it.size <= 50 and has_rising_dates(it), "must be 1 to 50 patterns with rising dates"

// It's in force from its date until the next one's.
pub data Pattern { from: Date, shifts: Shifts }

fn has_rising_dates(patterns: [Pattern]) -> Bool {
  every i in 1..patterns.size { patterns[i - 1].from < patterns[i].from }
}

pub type Shifts = List<Shift> where it.size <= 30

// It belongs to the date that it starts on. If `end` isn't after `start`, it's on the next day.
pub data Shift { days: Weekdays, start: Time, end: Time }

pub type Weekday = mon | tue | wed | thu | fri | sat | sun

pub type Weekdays = List<Weekday>
  where not it.is_empty() and Set.of(it).size == it.size, "must be 1 to 7 different days"

pub type Spans = List<Span> where it.size <= 1_000

pub data Span { start: DateTime, end: DateTime }
  where (start.date, start.time.minutes) < (end.date, end.time.minutes), "must end after its start"

pub type Date = time.Date where 2015 <= it.year <= 2099, "must be in the years 2015 to 2099"

pub type MinuteOfDay = Int where 0 <= it < 24 * 60
pub data Time { minutes: MinuteOfDay }

pub Time is Shown {
  fn text(self) -> Text {
    "{(@minutes / 60).zero_pad(2)}:{(@minutes % 60).zero_pad(2)}"
  }
}

pub Time is FromText {
  misfit = "must be a time from 00:00 to 23:59, written as HH:MM"

  fn read(text: Str) -> Time? {
    if text.size != "HH:MM".size { return none }
    parsed = try time.TimeOfDay.parse(text)
    Time { minutes: parsed.hour * 60 + parsed.minute }
  }
}

pub data DateTime { date: Date, time: Time }

pub DateTime is Shown {
  fn text(self) -> Text { "{@date}T{@time}" }
}

pub DateTime is FromText {
  misfit = "must be a local time in the years 2015 to 2099, written as YYYY-MM-DDTHH:MM"

  fn read(text: Str) -> DateTime? {
    (date, rest) = text.cut('T')
    DateTime { date: try Date.of(try time.Date.parse(date)), time: try Time.read(try rest) }
  }
}

// This isn't part of the type, so that saved data opens whichever zones a later build knows.
pub fn Calendar.check_zone(self) {
  if tzdata.load(@zone) is none {
    fail error.bad_request("`zone` must be an IANA name, such as Europe/Berlin.")
  }
}
