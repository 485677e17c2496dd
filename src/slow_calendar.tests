// The slow model's reading of a calendar. The server turns local times into moments. This goes the
// other way, and asks of each minute what the clocks show.
import json { Json }
import time
import tzdata
import zone { Zone }

pub data Shift { days: List<Text>, start: Text, end: Text }
pub data Pattern { from: Text, shifts: List<Shift> }
pub data LocalSpan { start: Text, end: Text }

// Its dates and times stay as they're written, since those sort as text.
pub data Calendar is Json {
  zone: Text,
  weeks: List<Pattern>,
  extra: List<LocalSpan>,
  closed: List<LocalSpan>,
}

pub const minute_ms = 60_000

pub fn shown_at(clocks: Zone, at: Int) -> Text { clocks.format("%FT%R", Moment.from_ms(at)) }

// A local time has come once the clocks have shown it or a later one, even if they then went back.
fn latest_shown(clocks: Zone, at: Int) -> Text {
  shown = shown_at(clocks, at)
  change = clocks.previous_change(Moment.from_ms(at + 1)) else return shown
  max(shown, shown_at(clocks, change.ms() - 1))
}

fn LocalSpan.has(self, now: Text) -> Bool { @start <= now < @end }

fn Calendar.shifts_on(self, date: time.Date) -> List<LocalSpan> {
  pattern = @weeks.last_where(it => it.from <= "{date}") else return []
  day = zone.format("%a", date.start_of_day()).lower_ascii()
  next = time.date(date.start_of_day() + 24h)
  pattern.shifts.filter(it => it.days.has(day)).map(it => LocalSpan {
    start: "{date}T{it.start}",
    end: "{if it.end > it.start { date } else { next }}T{it.end}",
  })
}

fn Calendar.is_working(self, now: Text) -> Bool {
  if @closed.any(it => it.has(now)) { return false }
  if now < "{@weeks[0].from}T00:00" or @extra.any(it => it.has(now)) { return true }
  today = time.Date.parse(now[..10]) else panic("it begins with a date")
  yesterday = time.date(today.start_of_day() - 24h)
  (@shifts_on(yesterday) + @shifts_on(today)).any(it => it.has(now))
}

// The starts of the whole minutes that are working time, of those from `from` up to `to`.
pub fn Calendar.working_minutes(self, from: Int, to: Int) -> List<Int> {
  clocks = tzdata.load(@zone) else panic("it's a zone")
  var found = List<Int>()
  for at in from - from.floor_mod(minute_ms)..to by minute_ms {
    if @is_working(latest_shown(clocks, at)) { found.push(at) }
  }

  found
}
