import random
import ./random_calendars { odd_zones, random_calendar }
import ./slow_calendar { minute_ms, shown_at }

const sample = `{"zone":"Europe/Berlin","weeks":[`
  + `{"from":"2026-01-05","shifts":[{"days":["tue","mon"],"start":"06:00","end":"22:00"}]},`
  + `{"from":"2026-06-01","shifts":[]}],`
  + `"extra":[{"start":"2026-11-14T06:00","end":"2026-11-14T12:00"}],`
  + `"closed":[{"start":"2026-12-24T00:00","end":"2027-01-04T00:00"}]}`

// The path of the field that's wrong, once a part of the sample is replaced.
fn fault_with(part: Str, replacement: Str) -> Text? {
  expect sample.contains(part)
  _ = json.decode_strict<Calendar>(sample.replace(part, replacement)) catch e { return e.path }
  none
}

test "a calendar is written as it was read" {
  expect json.encode(json.decode_strict<Calendar>(sample)) == sample
}

test "a time runs from 00:00 to 23:59, in just that form" {
  for good in ["00:00", "23:59", "06:00"] { expect fault_with("22:00", good) is none }
  for bad in ["24:00", "6:00", "06:60", "06:00:00", "0600", " 6:00", "+6:00", "06.00", ""] {
    expect fault_with("22:00", bad) == "weeks[0].shifts[0].end"
  }
}

test "a date is a real one from 2015 to 2099, in just that form" {
  for good in ["2015-01-01", "2024-02-29"] { expect fault_with("2026-01-05", good) is none }
  expect fault_with("2026-06-01", "2099-12-31") is none
  for bad in [
    "2026-02-29", "2014-12-31", "2100-01-01", "2026-1-5", "20260105", "2026-01-05T00:00",
  ] {
    expect fault_with("2026-01-05", bad) == "weeks[0].from"
  }
}

test "the patterns' dates rise" {
  expect fault_with("2026-06-01", "2026-01-06") is none
  for bad in ["2026-01-05", "2025-12-31"] { expect fault_with("2026-06-01", bad) == "weeks" }
}

test "a shift has some days, and none twice" {
  for bad in ["[]", `["mon","mon"]`, `["mon","tue","mon"]`] {
    expect fault_with(`["tue","mon"]`, bad) == "weeks[0].shifts[0].days"
  }

  expect fault_with("mon", "Mon") == "weeks[0].shifts[0].days[1]"
}

test "a span has two local times in just that form, and ends after its start" {
  for good in ["2026-12-24T00:01", "2099-12-31T23:59"] {
    expect fault_with("2027-01-04T00:00", good) is none
  }

  for bad in ["2026-12-24T00:00", "2026-12-23T23:59"] {
    expect fault_with("2027-01-04T00:00", bad) == "closed[0]"
  }

  for bad in [
    "2026-11-14T06:00Z", "2026-11-14 06:00", "2026-11-14t06:00", "2026-11-14T06:00:00",
    "2026-11-14", "2026-11-13T24:00", "2014-12-31T23:59",
  ] {
    expect fault_with("2026-11-14T06:00", bad) == "extra[0].start"
  }
}

test "a zone is one that IANA names" {
  calendar = json.decode<Calendar>(sample)
  for zone in ["Europe/Berlin", "UTC", "Asia/Calcutta"] {
    Calendar { ..calendar, zone }.check_zone()
  }

  for zone in ["Europe/Atlantis", "+01:00", "europe/berlin", "CET-1", "Europe", ""] {
    expect Calendar { ..calendar, zone }.check_zone() fails error.Error { status: 400, .. }
  }
}

fn ms_at(text: Str) -> Millis { (time.parse(text) else panic("it's a time")).ms() }

test "a time that's skipped means the jump, and one that's shown twice means the first" {
  berlin = tzdata.load("Europe/Berlin") else panic("it's a zone")
  for (local, expected) in [
    ("2026-03-29T01:59", "2026-03-29T00:59:00Z"),
    ("2026-03-29T02:00", "2026-03-29T01:00:00Z"),
    ("2026-03-29T02:59", "2026-03-29T01:00:00Z"),
    ("2026-03-29T03:01", "2026-03-29T01:01:00Z"),
    ("2026-10-25T02:59", "2026-10-25T00:59:00Z"),
    ("2026-10-25T03:00", "2026-10-25T02:00:00Z"),
  ] {
    wall = DateTime.read(local) else panic("it's a local time")
    expect moment_of(berlin, wall.date, wall.time) == ms_at(expected)
  }
}

// A span or a shift would otherwise end before it starts.
test "in every zone, a later local time is never an earlier moment" {
  for name in tzdata.names() {
    clocks = tzdata.load(name) else panic("it's a zone")
    var after = Moment.from_ms(ms_at("2015-01-01T00:00:00Z"))
    while clocks.next_change(after) is some(change) and time.date(change).year <= 2100 {
      wall = clocks.to_local(change - 1ms)
      moments = [-181, -61, -59, -29, 0, 1, 2, 31, 61, 181].map(minutes => {
        local = wall.plus(1m * minutes) else panic("it's in range")
        moment_of(clocks, local.date, Time { minutes: local.time.hour * 60 + local.time.minute })
      })

      expect moments.is_sorted() and moments[5] >= change.ms()
      after = change
    }
  }
}

test "far from UTC, a shift reaches a period on another date" {
  // November 2 is a Monday.
  for (name, start, from, to) in [
    ("Etc/GMT+12", "23:00", "2026-11-04T10:00:00Z", "2026-11-04T12:00:00Z"),
    ("Pacific/Kiritimati", "00:00", "2026-11-01T09:00:00Z", "2026-11-01T11:00:00Z"),
  ] {
    at = Time.read(start) else panic("it's a time")
    var calendar = json.decode<Calendar>(sample)
    calendar.zone = name
    calendar.weeks = [
      Pattern { ..calendar.weeks[0], shifts: [Shift { days: [:mon], start: at, end: at }] },
    ]
    expect calendar.working_time(Period { from: ms_at(from), to: ms_at(to) }).total_ms() == 1h.ms()
  }
}

test "a period long before the first pattern is all working time" {
  period = Period {
    from: ms_at("0000-01-01T00:00:00Z") - day_ms,
    to: ms_at("0000-01-02T00:00:00Z"),
  }

  expect json.decode<Calendar>(sample).working_time(period).total_ms() == 2 * day_ms
}

test "however clocks change, working time is a slow model's, in a period and in its parts" (
  seed: u64,
) {
  var rng = random.new(seed)
  name = odd_zones[rng.below(odd_zones.size)]
  clocks = tzdata.load(name) else panic("it's a zone")
  day = Moment.from_ms(ms_at("2015-01-10T00:00:00Z"))
    + 24h * rng.below(if rng.below(4) > 0 { 3_000 } else { 30_000 })
  change = (clocks.next_change(day) else day).ms()
  [from, cut, to] = List.filled_by(3, _ => change + rng.between(-2000, 2000) * minute_ms).sorted()
    else panic("there are three")
  drawn = random_calendar(edit rng, name, [change - minute_ms, change, from, cut])
  calendar = json.decode_strict<Calendar>(json.encode(drawn))

  expected = drawn.working_minutes(from, to)
  for period in [Period { from, to }, Period { from, to: cut }, Period { from: cut, to }] {
    working = calendar.working_time(period)
    own = expected.filter(at => period.has(at))
    expect own.all(at => working.overlap_ms(at, at + minute_ms) == minute_ms)
    expect working.total_ms() == own.size * minute_ms
  }
}
