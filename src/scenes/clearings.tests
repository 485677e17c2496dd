// Clearings that are repeated or lost.
import json
import server/scenarios
import ./reports { column, column_of, list_of, places, ranking_of }
import ./server { admin, engineer, install, with_server }
import ./stories { at, between, ignoring, install_alone, tell }
import ../slow_model

test "a repeated clearing doesn't hide a fault, but a first one says that its alarm stood"
    with scenarios {
  with_server(() => {
    restart = "600 stop, 650 -PUMP, 700 start, 702 +PUMP, 703 +FLOW, 703 stop, 1000 start"
    install_alone("m1", "0 start, 100 +PUMP, 110 -PUMP, {restart}")
    expect column_of("m1", "candidates") == ["[]", `["PUMP"]`]
    expect column_of("m1", "standing") == ["[]", "[]"]

    install_alone("m2", "0 start, {restart}")
    expect column_of("m2", "candidates") == ["[]", `["FLOW"]`]
    expect column_of("m2", "standing") == ["[]", `["PUMP"]`]
  })
}

test "a raising just after a repeated clearing isn't flicker, in any period" with scenarios {
  with_server(() => {
    install_alone("m1", "0 start, 10 +A, 20 -A, 590 -A, 599 +A, 599.5 +B, 600 stop, 900 start")
    expect column_of("m1", "candidates") == [`["A"]`]
    floods = json.decode<slow_model.Floods>(admin().get("/machines/m1/floods").body).floods
    expect floods.map(it => it.alarms.map(alarm => alarm.code).join(" ")) == ["A", "A B"]
    expect floods[0].alarms[0].cleared_at == at(20.0)

    later = admin().get("/machines/m1/floods?{between(595.0, 2000.0)}")
    expect json.decode<slow_model.Floods>(later.body).floods == floods[1..]
  })
}

test "a candidate that's cleared twice in a long halt isn't also listed as standing"
    with scenarios {
  with_server(() => {
    tell(install("m1", "adler", halt_ms: 60_000), "0 start, 545 +A, 546 -A, 570 -A, 600 stop")
    report = engineer().get("/machines/m1/stoppages")
    expect column(report, "candidates") == [`["A"]`] and column(report, "standing") == ["[]"]
  })
}

test "a code that's cleared twice in a long halt isn't standing, whatever is ignored"
    with scenarios {
  with_server(() => {
    story = "0 start, 544 +MIST, 545 +A, 546 -A, 570 -A, 600 stop"
    tell(install("m1", "adler", halt_ms: 60_000), story)
    for (codes, candidates) in [("", `["MIST"]`), ("MIST", `["A"]`), ("MIST A", "[]")] {
      list = list_of("m1", ignoring(codes))
      expect column(list, "candidates") == [candidates] and column(list, "standing") == ["[]"]
    }
  })
}

test "a fault that was cleared twice is still handed on" with scenarios {
  with_server(() => {
    reset = "650 -P, 690 -P, 695 +P"
    install_alone("m1", "0 start, 599 +P, 600 stop, {reset}, 700 start, 703 stop, 900 start")
    expect places(ranking_of("m1")) == ["P 297000 2"]
  })
}

test "a lost clearing hides its fault's next occurrence" with scenarios {
  with_server(() => {
    first = "0 start, 598 +PUMP, 599 +FLOW, 600 stop, 650 -FLOW, 900 start"
    install_alone("m1", "{first}, 1498 +PUMP, 1499 +FLOW, 1500 stop, 1800 start")
    expect column_of("m1", "candidates") == [`["PUMP"]`, `["FLOW"]`]
    expect column_of("m1", "standing") == ["[]", `["PUMP"]`]
    expect column_of("m1", "alarms")[1]
      == `[{"code":"FLOW","first_raised_at":"2027-02-28T00:24:59.000Z","raises":1}]`
    expect places(ranking_of("m1")) == ["FLOW 300000 1", "PUMP 300000 1"]
  })
}
