// Which alarms are standing, and so are never named.
import json
import server/scenarios
import ./reports { column, column_of, list_of, places, ranking_of }
import ./server { engineer, install, with_server }
import ./stories { between, install_alone, tell }

const quick_return = "0 start, 598 +PUMP, 599 +FLOW, 600 stop, 650 -FLOW, 699 -PUMP, 700 start, "
  + "706 +PUMP, 707 +FLOW, 708 stop, 1000 start"

test "an alarm that has stood for a year is ruled out, once its raising has arrived"
    with scenarios {
  with_server(() => {
    (m1, eva) = (install("m1", "adler"), engineer())
    tell(m1, "0 start, 58 +W, 59 +A, 60 stop, 90 start")
    expect eva.get("/machines/m1/stoppages").json_at("stoppages.0.candidates") == `["W"]`
    tell(m1, "-31536000 +W")
    expect eva.get("/machines/m1/stoppages").json_at("stoppages.0.candidates") == `["A"]`
  })
}

test "an alarm that's up at a machine's first start is standing" with scenarios {
  with_server(() => {
    story = "98 +PUMP, 100 start, 102 +FLOW, 103 stop, 400 start"
    install_alone("m1", story)
    expect column_of("m1", "candidates") == [`["FLOW"]`]
    expect column_of("m1", "standing") == [`["PUMP"]`]

    install_alone("m2", "0 start, {story}")
    expect column_of("m2", "candidates") == [`["PUMP"]`] and column_of("m2", "standing") == ["[]"]
  })
}

test "a standing alarm that comes back in a long halt is ruled out, and listed once"
    with scenarios {
  with_server(() => {
    halt = "545 -OIL, 570 +OIL, 580 +PUMP, 600 stop"
    m1 = install("m1", "adler", halt_ms: 60_000)
    tell(m1, "0 start, 100 +OIL, {halt}, 890 -OIL, 890 -PUMP, 900 start")
    report = engineer().get("/machines/m1/stoppages")
    expect column(report, "candidates") == [`["PUMP"]`]
    expect column(report, "standing") == [`["OIL"]`]
  })
}

test "a standing alarm isn't named when it comes back with a restart that fails" with scenarios {
  with_server(() => {
    (m1, eva) = (install("m1", "adler"), engineer())
    reset = "0 start, 100 +OIL, 3599 +PUMP, 3600 stop, 3660 -OIL, 3660 -PUMP"
    tell(m1, "{reset}, 3700 start, 3700.5 +OIL, 3701 +PUMP, 3702 stop, 9000 start")

    repair = eva.get("/machines/m1/stoppages?{between(5000.0, 6000.0)}")
    expect repair.json_at("stoppages.0.candidates") == `["PUMP"]`
    expect repair.json_at("stoppages.0.standing") == `["OIL"]`
    expect not eva.get("/models/FZ-500/causes").contains("OIL")
  })
}

test "a fault that returns soon after a restart is named again, in any period" with scenarios {
  with_server(() => {
    install_alone("m1", quick_return)
    expect column_of("m1", "candidates") == [`["PUMP"]`, `["PUMP"]`]
    expect column_of("m1", "standing") == ["[]", "[]"]
    expect places(ranking_of("m1")) == ["PUMP 392000 2"]
    expect places(ranking_of("m1", between(800.0, 2000.0))) == ["PUMP 200000 1"]
  })
}

test "an alarm that's cleared at a restart's own timestamp wasn't up in that run" with scenarios {
  with_server(() => {
    again = "900 -PUMP, 900 start, 960 +PUMP, 960 +FLOW, 960 stop, 1500 start"
    tell(install("m1", "adler", resolution_ms: 60_000), "0 start, 600 +PUMP, 600 stop, {again}")
    expect column_of("m1", "candidates") == [`["PUMP"]`, `["FLOW","PUMP"]`]
  })
}

test "an alarm that was really up in normal production is standing when it returns, in any period"
    with scenarios {
  with_server(() => {
    install_alone("m1", quick_return.replace("598 +PUMP", "100 +PUMP"))
    expect column_of("m1", "candidates") == [`["FLOW"]`, `["FLOW"]`]
    expect column_of("m1", "standing") == [`["PUMP"]`, `["PUMP"]`]

    install_alone("m2", quick_return.replace("699 -PUMP", "700.001 -PUMP"))
    expect column_of("m2", "candidates") == [`["PUMP"]`, `["FLOW"]`]
    expect column_of("m2", "standing") == ["[]", `["PUMP"]`]

    for serial in ["m1", "m2"] {
      expect places(ranking_of(serial, between(800.0, 2000.0))) == ["FLOW 200000 1"]
    }
  })
}

test "an alarm that flickers across three short runs is standing if it stood before them"
    with scenarios {
  with_server(() => {
    runs = "600 stop, 699 -A, 700 start, 706 +A, 708 stop, 799 -A, 800 start, 806 +A, 808 stop, "
      + "899 -A, 900 start, 906 +A, 907 +B, 908 stop, 1500 start"
    later = between(1000.0, 2000.0)
    for (raised, blamed, standing) in [(100, "B", `["A"]`), (598, "A", "[]")] {
      serial = "m{raised}"
      install_alone(serial, "0 start, {raised} +A, {runs}")
      list = list_of(serial, later)
      expect column(list, "candidates") == [json.encode([blamed])]
      expect column(list, "standing") == [standing]
      expect places(ranking_of(serial, later)) == ["{blamed} 500000 1"]
    }
  })
}
