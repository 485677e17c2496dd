// Draws calendars whose dates and times lie around some given moments.
import random { Rng }
import tzdata
import zone
import ./slow_calendar { Calendar, LocalSpan, minute_ms, Pattern, Shift, shown_at }

// Among these are the zones furthest from UTC, and ones whose clocks change at midnight, by half an
// hour, or by two or three hours.
pub const odd_zones: List<Text> = [
  "Europe/Berlin", "America/Santiago", "America/Havana", "America/Nuuk", "Australia/Lord_Howe",
  "Pacific/Chatham", "Antarctica/Troll", "Antarctica/Casey", "Africa/Casablanca", "Asia/Pyongyang",
  "Pacific/Kiritimati", "Etc/GMT+12",
]

const week: List<Text> = ["mon", "tue", "wed", "thu", "fri", "sat", "sun"]

// A local time that's near one of the moments. It's written with the first one's offset, so it may
// be one that the clocks skip.
fn time_near(edit rng: Rng, zone_name: Str, moments: [Int]) -> Text {
  clocks = tzdata.load(zone_name) else panic("it's a zone")
  offset_ms = clocks.offset_at(Moment.from_ms(moments[0])).seconds * 1000
  minutes =
    [0, 0, rng.between(-1, 1), 30 * rng.between(-6, 6), rng.between(-3000, 3000)][rng.below(5)]
  shown_at(zone.Zone.new_utc(), moments[rng.below(moments.size)] + offset_ms + minutes * minute_ms)
}

fn spans_of(times: [Text]) -> List<LocalSpan> {
  pairs = times.chunks(2).filter(it => it.size == 2 and it[0] != it[1])
  pairs.map(it => LocalSpan { start: min(it[0], it[1]), end: max(it[0], it[1]) })
}

pub fn random_calendar(edit rng: Rng, zone: Str, moments: [Int]) -> Calendar {
  var dates = List.filled_by(rng.between(1, 3), _ => Text(time_near(edit rng, zone, moments)[..10]))
  if rng.below(3) > 0 { dates.push("2015-01-01") }
  weeks = Set.of(dates).keys().sorted().map(from => Pattern {
    from,
    shifts: List.filled_by(rng.below(4), _ => Shift {
      days: rng.sample(week, rng.between(1, 7)),
      start: time_near(edit rng, zone, moments)[11..],
      end: time_near(edit rng, zone, moments)[11..],
    }),
  })

  extra = spans_of(List.filled_by(rng.below(6), _ => time_near(edit rng, zone, moments)))
  closed = spans_of(List.filled_by(rng.below(5), _ => time_near(edit rng, zone, moments)))
  Calendar { zone, weeks, extra, closed }
}
