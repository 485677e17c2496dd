// What makes a stoppage, and how much of it a period counts.
import server/scenarios { kill, start }
import ./reports { column_of, places, ranking_of }
import ./server { customer, engineer, install, with_server }
import ./stories { between, install_alone, tell }

test "a flood of overlapping alarms is one stoppage, which survives a crash" with scenarios {
  with_server(() => {
    m1 = install("m1", "adler")
    flood = List.filled_by(50, i => "{60.0 + F64(i) / 25.0} +F{i}, {200 + i} -F{i}").join(", ")
    tell(m1, "0 start, 10 +OIL, 59.5 +A, 59.6 -A, 59.7 +A, 60 stop, {flood}, 360 start")
    kill()
    start([])

    report = customer("adler").get("/machines/m1/stoppages")
    expect report.int_at("stoppages.size") == 1 and report.int_at("lost_ms") == 300_000
    expect report.json_at("stoppages.0.candidates") == `["A"]`
    expect report.json_at("stoppages.0.standing") == `["OIL"]`
    expect report.int_at("stoppages.0.alarms.size") == 51
    expect report.json_at("stoppages.0.alarms.0")
      == `{"code":"A","first_raised_at":"2027-02-28T00:00:59.500Z","raises":2}`
    expect customer("biber").get("/machines/m1/stoppages").status() == 404
  })
}

test "a period counts its own part of a stoppage, and none of the future" with scenarios {
  with_server(() => {
    (m1, eva) = (install("m1", "adler"), engineer())
    tell(m1, "0 start, 59 +A, 60 stop")
    part = eva.get("/machines/m1/stoppages?{between(1000.0, 1030.0)}")
    expect part.int_at("lost_ms") == 30_000 and part.json_at("stoppages.0.end") == "null"
    expect part.json_at("stoppages.0.candidates") == `["A"]`
    expect part.text_at("stoppages.0.start") == "2027-02-28T00:01:00.000Z"

    so_far = eva.get("/machines/m1/stoppages?to=2099-01-01T00:00:00Z")
    expect so_far.text_at("to").starts_with("2027-03-01T09:00")
    expect so_far.int_at("lost_ms") / 60_000 == 33 * 60 - 1
    expect eva.get("/machines/m1/stoppages?from=2099-01-01T00:00:00Z").int_at("lost_ms") == 0
    expect eva.get("/machines/m1/stoppages?{between(2.0, 1.0)}").status() == 400
    expect eva.get("/machines/m1/stoppages?from=2020-01-01T00:00:00Z").status() == 400
  })
}

test "a clock that's set back past a stop turns production into lost time" with scenarios {
  with_server(() => {
    install_alone("m1", "0 start, 600 stop, 599.9 start, 1500 stop, 1560 start")
    expect column_of("m1", "start") == [`"2027-02-28T00:10:00.000Z"`]
    expect column_of("m1", "end") == [`"2027-02-28T00:26:00.000Z"`]
    ranking = ranking_of("m1")
    expect places(ranking).is_empty() and ranking.int_at("unexplained.lost_ms") == 960_000
  })
}
