// How a calendar splits stopped time into lost and planned.
import json
import server/scenarios { Reply }
import ./reports { nothing_unexplained, places, totals, totals_for }
import ./server { admin, engineer, install, set_calendar, weekdays, with_server }
import ./stories { in_november, post_events, tell }
import ../slow_calendar

const weekend = "05T06:00:00 start, 05T22:00:00 stop, 05T22:00:01 +DOOR, 05T22:01:00 -DOOR, "
  + "06T06:00:00 start, 06T20:59:59 +PUMP, 06T21:00:00 stop, 09T07:59:00 -PUMP, 09T08:00:00 start"

const weekend_period = "from=2026-11-05T05:00:00Z&to=2026-11-09T11:00:00Z"

// Each stoppage's candidates, lost time and planned time.
fn splits(report: Reply) -> List<(Text, Duration, Duration)> {
  List.filled_by(
    report.int_at("stoppages.size"),
    i => (
      report.json_at("stoppages.{i}.candidates"),
      Duration.from_ms(report.int_at("stoppages.{i}.lost_ms")),
      Duration.from_ms(report.int_at("stoppages.{i}.planned_ms")),
    ),
  )
}

fn pattern(from: Str, days: Str, start: Str, end: Str) -> slow_calendar.Pattern {
  shift = slow_calendar.Shift { days: days.words().map(day => Text(day)), start, end }
  slow_calendar.Pattern { from, shifts: [shift] }
}

fn in_berlin(weeks: [slow_calendar.Pattern]) -> Text {
  json.encode(slow_calendar.Calendar { zone: "Europe/Berlin", weeks, extra: [], closed: [] })
}

test "nights and weekends are planned while a machine has a calendar, and lost without"
    with scenarios {
  with_server(() => {
    tell(install("m1", "adler"), weekend)
    _ = set_calendar("m1", weekdays)
    (eva, causes) = (engineer(), "/models/FZ-500/causes?{weekend_period}")
    expect splits(eva.get("/machines/m1/stoppages?{weekend_period}"))
      == [(`["DOOR"]`, 0h, 8h), (`["PUMP"]`, 3h, 56h)]
    expect totals_for("m1", weekend_period) == [3h, 64h, 38h]
    ranking = eva.get(causes)
    expect totals(ranking) == [3h, 64h, 38h] and places(ranking) == ["PUMP {3h.ms()} 1"]
    expect ranking.json_at("unexplained") == nothing_unexplained

    expect admin().delete("/machines/m1/calendar").status() == 204
    expect places(eva.get(causes)) == ["PUMP {59h.ms()} 1", "DOOR {8h.ms()} 1"]
    expect totals_for("m1", weekend_period) == [67h, 0h, 102h]
  })
}

test "a period's parts share its time, and one with no working time ranks nothing" with scenarios {
  with_server(() => {
    tell(install("m1", "adler"), weekend)
    _ = set_calendar("m1", weekdays)
    middle = in_november("07T00:00:00", "09T06:00:00")
    expect totals_for("m1", in_november("05T06:00:00", "07T00:00:00")) == [1h, 10h, 32h]
    expect totals_for("m1", middle) == [0h, 54h, 0h]
    expect totals_for("m1", in_november("09T06:00:00", "09T12:00:00")) == [2h, 0h, 6h]

    expect splits(admin().get("/machines/m1/stoppages?{middle}")) == [(`["PUMP"]`, 0h, 54h)]
    ranking = admin().get("/models/FZ-500/causes?{middle}")
    expect places(ranking).is_empty() and ranking.json_at("unexplained") == nothing_unexplained
  })
}

test "each machine of a model uses its own calendar" with scenarios {
  with_server(() => {
    for serial in ["m1", "m2"] { tell(install(serial, "adler"), weekend) }
    _ = set_calendar("m1", weekdays)
    ranking = engineer().get("/models/FZ-500/causes?{weekend_period}")
    expect totals(ranking) == [70h, 64h, 140h]
    expect places(ranking) == ["PUMP {62h.ms()} 2", "DOOR {8h.ms()} 1"]
    expect ranking.json_at("causes.0.machines") == `["m1","m2"]`
    expect ranking.json_at("causes.1.machines") == `["m2"]`
  })
}

test "overtime adds working time, and what's closed wins over it" with scenarios {
  with_server(() => {
    tell(install("m1", "adler"), weekend)
    spans = `"extra":[{"start":"2026-11-07T06:00","end":"2026-11-07T12:00"},`
      + `{"start":"2026-11-06T21:00","end":"2026-11-06T23:00"}],`
      + `"closed":[{"start":"2026-11-07T10:00","end":"2026-11-09T07:00"}]`
    calendar = weekdays.replace(`"extra":[],"closed":[]`, spans)
    expect set_calendar("m1", calendar).body == calendar
    expect splits(admin().get("/machines/m1/stoppages?{weekend_period}"))[1]
      == (`["PUMP"]`, 7h, 52h)
    expect totals_for("m1", weekend_period) == [7h, 60h, 42h]
  })
}

test "a shift is shorter or longer when the clocks change" with scenarios {
  with_server(() => {
    stop = `{"at":"2026-03-01T00:00:00+01:00","seq":1,"kind":"production_stopped"}`
    expect post_events(install("m1", "adler"), [stop]).status() == 200
    for (day, start, end, spring, autumn) in [
      ("sat", "22:00", "06:00", 7h, 9h),
      ("sun", "00:00", "00:00", 23h, 25h),
      ("sun", "02:30", "04:00", 1h, 150m),
    ] {
      _ = set_calendar("m1", in_berlin([pattern("2026-01-05", day, start, end)]))
      expect totals_for("m1", "from=2026-03-28T00:00:00Z&to=2026-03-30T00:00:00Z")
        == [spring, 48h - spring, spring]
      expect totals_for("m1", "from=2026-10-24T00:00:00Z&to=2026-10-26T00:00:00Z")
        == [autumn, 48h - autumn, autumn]
    }

    expect totals_for("m1", "from=2026-03-29T01:00:00Z&to=2026-03-29T02:00:00Z") == [1h, 0h, 1h]
    expect totals_for("m1", "from=2026-10-25T00:30:00Z&to=2026-10-25T03:00:00Z") == [150m, 0h, 150m]
  })
}

test "a shift belongs to the pattern of its first day, and time before any pattern is worked"
    with scenarios {
  with_server(() => {
    tell(install("m1", "adler"), "01T00:00:00 stop")
    _ = set_calendar("m1", in_berlin([
      pattern("2026-11-03", "mon tue wed thu", "22:00", "06:00"),
      pattern("2026-11-05", "thu", "05:00", "14:00"),
      slow_calendar.Pattern { from: "2026-11-06", shifts: [] },
    ]))

    period = in_november("02T00:00:00", "16T00:00:00")
    expect totals_for("m1", period) == [48h, 288h, 48h]
    ranking = admin().get("/models/FZ-500/causes?{period}")
    expect ranking.int_at("unexplained.lost_ms") == 48h.ms()
      and ranking.int_at("unexplained.stoppages") == 1
    expect totals_for("m1", in_november("04T22:00:00", "05T14:00:00")) == [16h, 0h, 16h]
  })
}

test "a stop at night costs the next morning, and production at night is still production"
    with scenarios {
  with_server(() => {
    blip = "02T10:00:00 +AIR, 02T10:00:00 +TOOL, 02T10:00:00 stop, 02T10:00:00 start"
    reset = "02T10:01:00 -AIR, 02T10:01:00 -TOOL"
    night = "02T23:29:59 +PUMP, 02T23:30:00 stop"
    morning = "03T06:30:00 start, 03T06:30:03 stop, 03T07:59:00 -PUMP, 03T08:00:03 start"
    tell(
      install("m1", "adler", resolution_ms: 1000),
      "02T06:00:00 start, 02T06:30:00 +OIL, {blip}, {reset}, {night}, {morning}",
    )

    (eva, period) = (engineer(), in_november("02T06:00:00", "03T09:00:00"))
    without = eva.get("/models/FZ-500/nuisances?{period}")
    expect without.text_at("nuisances.0.code") == "OIL"
    expect without.json_at("nuisances.0.reasons") == `["standing"]`
    expect without.int_at("nuisances.0.longest_standing_ms") == 64_800_000

    _ = set_calendar("m1", weekdays)
    expect eva.get("/models/FZ-500/nuisances?{period}").body == without.body
    expect places(eva.get("/models/FZ-500/causes?{period}")) == ["PUMP {2h.ms()} 2", "AIR+TOOL 0 1"]
    expect totals_for("m1", period) == [2h, 390m, 19h]
  })
}
