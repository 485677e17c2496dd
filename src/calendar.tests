const sample = `{"zone":"Europe/Berlin","weeks":[`
  + `{"from":"2026-01-05","shifts":[{"days":["tue","mon"],"start":"06:00","end":"22:00"}]},`
  + `{"from":"2026-06-01","shifts":[]}],`
  + `"extra":[{"start":"2026-11-14T06:00","end":"2026-11-14T12:00"}],`
  + `"closed":[{"start":"2026-12-24T00:00","end":"2027-01-04T00:00"}]}`

// The path of the field that's wrong, once a part of the sample is replaced.
fn fault_with(part: Str, replacement: Str) -> Text? {
  expect sample.contains(part)
  _ = json.decode_strict<Calendar>(sample.replace(part, replacement)) catch e { return e.path }
  none
}

test "a calendar is written as it was read" {
  expect json.encode(json.decode_strict<Calendar>(sample)) == sample
}

test "a time runs from 00:00 to 23:59, in just that form" {
  for good in ["00:00", "23:59", "06:00"] { expect fault_with("22:00", good) is none }
  for bad in ["24:00", "6:00", "06:60", "06:00:00", "0600", " 6:00", "+6:00", "06.00", ""] {
    expect fault_with("22:00", bad) == "weeks[0].shifts[0].end"
  }
}

test "a date is a real one from 2015 to 2099, in just that form" {
  for good in ["2015-01-01", "2024-02-29"] { expect fault_with("2026-01-05", good) is none }
  expect fault_with("2026-06-01", "2099-12-31") is none
  for bad in [
    "2026-02-29", "2014-12-31", "2100-01-01", "2026-1-5", "20260105", "2026-01-05T00:00",
  ] {
    expect fault_with("2026-01-05", bad) == "weeks[0].from"
  }
}

test "the patterns' dates rise" {
  expect fault_with("2026-06-01", "2026-01-06") is none
  for bad in ["2026-01-05", "2025-12-31"] { expect fault_with("2026-06-01", bad) == "weeks" }
}

test "a shift has some days, and none twice" {
  for bad in ["[]", `["mon","mon"]`, `["mon","tue","mon"]`] {
    expect fault_with(`["tue","mon"]`, bad) == "weeks[0].shifts[0].days"
  }

  expect fault_with("mon", "Mon") == "weeks[0].shifts[0].days[1]"
}

test "a span has two local times in just that form, and ends after its start" {
  for good in ["2026-12-24T00:01", "2099-12-31T23:59"] {
    expect fault_with("2027-01-04T00:00", good) is none
  }

  for bad in ["2026-12-24T00:00", "2026-12-23T23:59"] {
    expect fault_with("2027-01-04T00:00", bad) == "closed[0]"
  }

  for bad in [
    "2026-11-14T06:00Z", "2026-11-14 06:00", "2026-11-14t06:00", "2026-11-14T06:00:00",
    "2026-11-14", "2026-11-13T24:00", "2014-12-31T23:59",
  ] {
    expect fault_with("2026-11-14T06:00", bad) == "extra[0].start"
  }
}

test "a zone is one that IANA names" {
  calendar = json.decode<Calendar>(sample)
  for zone in ["Europe/Berlin", "UTC", "Asia/Calcutta"] {
    Calendar { ..calendar, zone }.check_zone()
  }

  for zone in ["Europe/Atlantis", "+01:00", "europe/berlin", "CET-1", "Europe", ""] {
    expect Calendar { ..calendar, zone }.check_zone() fails error.Error { status: 400, .. }
  }
}
