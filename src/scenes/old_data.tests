// Data that earlier releases saved still opens.
import server/scenarios
import ./reports { nothing_unexplained, places, totals_for }
import ./server { admin, engineer, issue_key, set_calendar, weekdays, with_old_data, with_token }
import ./stories { post_events }

// The program wrote this before it took a halt or refused old dates. It has the machine m1, which
// raised PUMP and stopped at 0000-01-01T00:00:00Z.
const first_journal: [u8] = embed "first_release.journal"

// The program wrote this before it took calendars. It has the machine m1, whose halt is 8 seconds.
// That raised PUMP, stopped 7 seconds later at 2026-11-06T20:00:00Z, and restarted after 59 hours.
const journal_before_calendars: [u8] = embed "before_calendars.journal"

const around_its_stop = "from=2026-11-05T05:00:00Z&to=2026-11-09T11:00:00Z"

test "a machine that was saved without a halt has 5 seconds" with scenarios {
  with_old_data(first_journal, () => {
    expect admin().get("/machines/m1").int_at("halt_ms") == 5000
  })
}

test "the first and last dates of the calendar are refused, and one that's saved still counts"
    with scenarios {
  with_old_data(first_journal, () => {
    (m1, eva) = (with_token("m1", issue_key("machine", "m1").text_at("token")), engineer())
    for (year, code) in [("0000", "clock_behind"), ("9999", "clock_ahead")] {
      event = `{"at":"` + year + `-01-01T00:00:00Z","seq":2,"kind":"production_stopped"}`
      refusal = post_events(m1, [event])
      expect refusal.status() == 400 and refusal.text_at("error") == code
    }

    expect eva.get("/machines/m1/stoppages").int_at("lost_ms") == (24h * 30).ms()
    expect places(eva.get("/machines/m1/causes?to=0000-01-01T00:00:01Z")) == ["PUMP 1000 1"]
  })
}

test "a machine that was saved before calendars has none, and can be given one" with scenarios {
  with_old_data(journal_before_calendars, () => {
    expect admin().get("/machines/m1/calendar").text_at("error") == "no_calendar"
    period = `{"from":"2026-11-05T05:00:00.000Z","to":"2026-11-09T11:00:00.000Z","ignored":[],`
    totals = `"lost_ms":212400000,"planned_ms":0,"working_ms":367200000,`
    expect admin().get("/machines/m1/stoppages?{around_its_stop}").body
      == period
        + totals
        + `"stoppages":[{"start":"2026-11-06T20:00:00.000Z","end":"2026-11-09T07:00:00.000Z",`
        + `"lost_ms":212400000,"planned_ms":0,"candidates":["PUMP"],"likely":["PUMP"],"standing":[],`
        + `"alarms":[{"code":"PUMP","first_raised_at":"2026-11-06T19:59:53.000Z","raises":1}]}]}`
    expect admin().get("/machines/m1/causes?{around_its_stop}").body
      == period
        + totals
        + `"causes":[{"codes":["PUMP"],"tied_followers":[],"lost_ms":212400000,"stoppages":1,`
        + `"machines":["m1"],"open_ms":0,"open_machines":[]}],`
        + `"unexplained":`
        + nothing_unexplained
        + "}"

    expect set_calendar("m1", weekdays).body == weekdays
    expect totals_for("m1", around_its_stop) == [3h, 56h, 38h]
  })
}
