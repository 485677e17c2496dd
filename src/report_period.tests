const now = Moment.from_seconds(1_800_000_000)
const day = 24h

fn covered(from: Moment?, to: Moment?) -> (Moment, Moment) {
  period = Asked { from, to }.period(now)
  (Moment.from_ms(period.from), Moment.from_ms(period.to))
}

test "a report covers 30 days by default, and ends now at the latest" {
  expect covered(none, none) == (now - day * 30, now)
  expect covered(none, now - day) == (now - day * 31, now - day)
  expect covered(none, now + day) == (now - day * 30, now)
  expect covered(now + day, now + day * 2) == (now, now)
}

test "a report covers 366 days at most" {
  expect covered(now - day * 366, none) == (now - day * 366, now)
  expect covered(now - day * 366 - 1ms, none) fails error.Error { status: 400, .. }
}
