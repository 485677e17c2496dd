// What a failed restart hands on, and which faults it adds.
import server/scenarios
import ./reports { column, column_of, list_of, nothing_unexplained, places, ranking_of }
import ./server { admin, engineer, install, register, set_calendar, weekdays, with_server }
import ./stories { between, ignoring, in_november, install_alone, tell }

const lost_air =
  "0 start, 600 stop, 800 +AIR, 900 start, 902 +FLOW, 903 stop, 1400 -AIR, 1500 start"

test "a fault that stays up through failed restarts gets all their time, in any period"
    with scenarios {
  with_server(() => {
    (m1, eva) = (install("m1", "adler"), engineer())
    restarts = "700 start, 701 +FLOW, 703 stop, 800 start, 802 stop"
    repair = "4000 -PUMP, 4000 -FLOW, 4002 start"
    tell(m1, "0 start, 100 +OIL, 599 +PUMP, 600 stop, {restarts}, {repair}")

    report = eva.get("/machines/m1/stoppages")
    expect column(report, "candidates") == [`["PUMP"]`, `["PUMP"]`, `["PUMP"]`]
    expect column(report, "standing") == [`["OIL"]`, `["OIL"]`, `["OIL"]`]
    expect column(report, "alarms") == [
      `[{"code":"PUMP","first_raised_at":"2027-02-28T00:09:59.000Z","raises":1}]`,
      `[{"code":"FLOW","first_raised_at":"2027-02-28T00:11:41.000Z","raises":1}]`,
      "[]",
    ]

    ranking = eva.get("/models/FZ-500/causes")
    expect places(ranking) == ["PUMP 3397000 3"]
    expect ranking.json_at("unexplained") == nothing_unexplained

    later = between(1000.0, 5000.0)
    expect places(eva.get("/models/FZ-500/causes?{later}")) == ["PUMP 3002000 1"]
    expect column(eva.get("/machines/m1/stoppages?{later}"), "candidates") == [`["PUMP"]`]
  })
}

test "a fault that's back before a failed restart ties with an alarm in the restart's tick"
    with scenarios {
  with_server(() => {
    reset = "0 start, 600 +PUMP, 600 stop, 650 -PUMP, 680 +PUMP"
    m1 = install("m1", "adler", resolution_ms: 1000)
    tell(m1, "{reset}, 700 start, 700 +AIR, 701 +FLOW, 703 stop, 900 start")
    expect column(engineer().get("/machines/m1/stoppages"), "candidates")
      == [`["PUMP"]`, `["AIR","PUMP"]`]
  })
}

test "a fault that clears during a failed restart isn't named for it" with scenarios {
  with_server(() => {
    restart = "700 start, 701 -PUMP, 702 +AIR, 703 stop"
    tell(install("m1", "adler"), "0 start, 599 +PUMP, 600 stop, {restart}, 900 start")
    expect column(engineer().get("/machines/m1/stoppages"), "candidates") == [`["PUMP"]`, `["AIR"]`]
  })
}

test "a machine's halt says which restarts failed, and changes no lost time" with scenarios {
  with_server(() => {
    (m1, eva) = (install("m1", "adler"), engineer())
    tell(m1, "0 start, 599 +PUMP, 600 stop, 700 start, 706 stop, 900 start")
    usual = eva.get("/machines/m1/stoppages")
    expect column(usual, "candidates") == [`["PUMP"]`, "[]"]
    expect column(usual, "standing") == ["[]", `["PUMP"]`]

    expect register("m1", "adler", halt_ms: 6000).status() == 200
    corrected = eva.get("/machines/m1/stoppages")
    expect column(corrected, "candidates") == [`["PUMP"]`, `["PUMP"]`]
    expect column(corrected, "standing") == ["[]", "[]"]
    for report in [usual, corrected] { expect column(report, "lost_ms") == ["100000", "194000"] }
  })
}

test "a stoppage that isn't ranked still hands its candidates on" with scenarios {
  with_server(() => {
    night = "02T06:00:00 start, 02T23:00:00 +PUMP, 02T23:00:01 stop"
    tell(install("m1", "adler"), "{night}, 03T05:50:00 start, 03T05:50:02 stop")
    _ = set_calendar("m1", weekdays)
    ranking = admin().get("/models/FZ-500/causes?{in_november("02T06:00:00", "03T07:00:00")}")
    expect places(ranking) == ["PUMP {1h.ms()} 1"]
  })
}

test "the alarm that takes the blame keeps it through a failed restart, in any period"
    with scenarios {
  with_server(() => {
    restart = "700 start, 703 stop, 990 -PUMP, 1000 start"
    install_alone("m1", "0 start, 597 +MIST, 598 +PUMP, 598.5 -MIST, 600 stop, {restart}")
    plain = ranking_of("m1")
    expect places(plain) == ["MIST 100000 1"] and plain.int_at("unexplained.lost_ms") == 297_000

    expect column(list_of("m1", ignoring("MIST")), "candidates") == [`["PUMP"]`, `["PUMP"]`]
    expect places(ranking_of("m1", ignoring("MIST"))) == ["PUMP 397000 2"]

    later = ignoring("MIST", between(800.0, 2000.0))
    expect column(list_of("m1", later), "candidates") == [`["PUMP"]`]
    expect places(ranking_of("m1", later)) == ["PUMP 200000 1"]
  })
}

test "a fault that arose while the machine stood is shown if the start fails" with scenarios {
  with_server(() => {
    install_alone("m1", lost_air)
    expect column_of("m1", "candidates") == ["[]", `["AIR","FLOW"]`]
    expect column_of("m1", "alarms")[1]
      == `[{"code":"FLOW","first_raised_at":"2027-02-28T00:15:02.000Z","raises":1}]`
    ranking = ranking_of("m1")
    expect places(ranking) == ["AIR+FLOW 597000 1"]
    expect ranking.int_at("unexplained.lost_ms") == 300_000
    expect places(ranking_of("m1", between(1000.0, 2000.0))) == ["AIR+FLOW 500000 1"]

    expect column(list_of("m1", ignoring("AIR")), "candidates") == ["[]", `["FLOW"]`]
    expect column(list_of("m1", ignoring("FLOW")), "candidates") == ["[]", `["AIR"]`]
    install_alone("m2", lost_air.replace("902 +FLOW, ", ""))
    expect column_of("m2", "candidates") == ["[]", `["AIR"]`]
    install_alone("m3", lost_air.replace("1400 -AIR", "899 -AIR"))
    expect column_of("m3", "candidates") == ["[]", `["FLOW"]`]
  })
}

test "such a fault isn't shown if it's standing, or the last one is named again" with scenarios {
  with_server(() => {
    for i, (steps, candidates, standing) in [
      ("598 +PUMP", `["PUMP"]`, "[]"),
      ("598 +PUMP, 700 -PUMP, 901 +PUMP", `["PUMP"]`, "[]"),
      ("598 +PUMP, 700 -PUMP", `["AIR","FLOW"]`, "[]"),
      ("100 +AIR, 700 -AIR", `["FLOW"]`, `["AIR"]`),
    ] {
      install_alone("m{i}", "{lost_air}, {steps}")
      expect column_of("m{i}", "candidates")[1] == candidates
      expect column_of("m{i}", "standing")[1] == standing
    }
  })
}

test "ignoring takes an added fault away, if the last fault is then named again" with scenarios {
  with_server(() => {
    first = "0 start, 598 +PUMP, 600 stop, 700 -PUMP, 800 +AIR"
    install_alone("m1", "{first}, 900 start, 901 +MIST, 902 +PUMP, 903 stop, 1500 start")
    expect column_of("m1", "candidates") == [`["PUMP"]`, `["AIR","MIST"]`]
    expect places(ranking_of("m1")) == ["AIR+MIST 597000 1", "PUMP 300000 1"]

    expect column(list_of("m1", ignoring("MIST")), "candidates") == [`["PUMP"]`, `["PUMP"]`]
    expect places(ranking_of("m1", ignoring("MIST"))) == ["PUMP 897000 2"]
    expect places(ranking_of("m1", ignoring("MIST", between(1000.0, 2000.0)))) == ["PUMP 500000 1"]
  })
}

test "what was learned settles an added fault's tie" with scenarios {
  with_server(() => {
    floods = [1, 2, 3, 4, 5].map(i => "{i}00 +AIR, {i}01 +FLOW, {i}20 -AIR, {i}20 -FLOW")
    failure = "600 stop, 800 +AIR, 900 start, 902 +FLOW, 903 stop, 1400 -AIR, 1500 start"
    install_alone("m1", "0 start, {floods.join(", ")}, {failure}")
    expect column_of("m1", "candidates") == ["[]", `["AIR","FLOW"]`]
    expect column_of("m1", "likely") == ["[]", `["AIR"]`]
    ranking = ranking_of("m1")
    expect places(ranking) == ["AIR 597000 1"]
    expect ranking.json_at("causes.0.tied_followers") == `["FLOW"]`
    expect ranking.int_at("unexplained.lost_ms") == 300_000
  })
}
