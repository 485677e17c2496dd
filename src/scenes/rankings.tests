// The rankings of causes, and how much of their time has no end yet.
import server/scenarios
import ./reports { nothing_unexplained, openness, places, ranking_of, totals }
import ./server { customer, engineer, install, set_calendar, with_server }
import ./stories { between, first_2000_seconds, in_november, teach, tell }

test "causes are ranked by lost time, over the machines that the caller sees" with scenarios {
  with_server(() => {
    _ = teach(install("m1", "adler"))
    tell(
      install("m2", "biber", resolution_ms: 1000),
      "100 +TOOL, 101 stop, 150 -TOOL, 451 start, 600 stop, 607 start, 900 +FLOW, 900 +PUMP, 901 stop, 1001 start",
    )

    (eva, biber) = (engineer(), customer("biber"))
    all = eva.get("/models/FZ-500/causes")
    expect all.int_at("lost_ms") == 757_000
    expect all.json_at("unexplained")
      == `{"lost_ms":7000,"stoppages":1,"open_ms":0,"open_machines":[]}`
    expect all.json_at("causes")
      == `[{"codes":["PUMP"],"tied_followers":["FLOW"],"lost_ms":400000,"stoppages":6,`
        + `"machines":["m1","m2"],"open_ms":0,"open_machines":[]},`
        + `{"codes":["TOOL"],"tied_followers":[],"lost_ms":350000,"stoppages":1,`
        + `"machines":["m2"],"open_ms":0,"open_machines":[]}]`

    one = eva.get("/machines/m2/causes")
    expect one.int_at("lost_ms") == 457_000 and one.json_at("causes.1.codes") == `["PUMP"]`

    own = biber.get("/models/FZ-500/causes")
    expect own.int_at("lost_ms") == 457_000 and own.json_at("causes.1.codes") == `["FLOW","PUMP"]`
    expect biber.get("/machines/m1/causes").status() == 404
  })
}

test "a ranking says how much lost time is in stoppages with no end yet, and whose" with scenarios {
  with_server(() => {
    a1 = install("a1", "adler")
    tell(a1, "0 start, 599 +PUMP, 600 stop")
    tell(install("a2", "adler"), "0 start, 599 +PUMP, 600 stop, 900 start")
    tell(install("b1", "biber"), "0 start, 1500 stop")
    (eva, causes) = (engineer(), "/models/FZ-500/causes?{first_2000_seconds}")
    all = eva.get(causes)
    expect places(all) == ["PUMP 1700000 2"]
    expect openness(all, "causes.0") == `1700000 1400000 ["a1"]`
    expect openness(all, "unexplained") == `500000 500000 ["b1"]`
    expect openness(customer("adler").get(causes), "unexplained") == "0 0 []"

    early = eva.get("/models/FZ-500/causes?{between(0.0, 800.0)}")
    expect openness(early, "causes.0") == `400000 200000 ["a1"]`
    own = eva.get("/machines/a1/causes?{first_2000_seconds}")
    expect openness(own, "causes.0") == `1400000 1400000 ["a1"]`

    tell(a1, "2500 start")
    expect openness(eva.get(causes), "causes.0") == "1700000 0 []"
  })
}

test "a stoppage with no end yet only shows as open where it loses working time" with scenarios {
  with_server(() => {
    // That's 0, 599 and 600 seconds after midnight in UTC.
    story = "02T01:00:00 start, 02T01:09:59 +PUMP, 02T01:10:00 stop"
    tell(install("m1", "adler", "m1"), story)
    shift = `{"days":["mon"],"start":"00:00","end":"00:20"}`
    _ = set_calendar(
      "m1",
      `{"zone":"UTC","weeks":[{"from":"2026-01-05","shifts":[` + shift + "]}]}",
    )

    ranking = ranking_of("m1", in_november("02T01:00:00", "02T01:33:20"))
    expect totals(ranking) == [600s, 800s, 1200s] and places(ranking) == ["PUMP 600000 1"]
    expect openness(ranking, "causes.0") == `600000 600000 ["m1"]`

    after_shift = ranking_of("m1", in_november("02T01:20:00", "02T01:33:20"))
    expect totals(after_shift) == [0s, 800s, 0s] and places(after_shift).is_empty()
    expect after_shift.json_at("unexplained") == nothing_unexplained
  })
}
