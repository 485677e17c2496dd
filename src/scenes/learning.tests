// Floods, the followers that they teach, and the ties that those settle.
import server/scenarios { wait }
import ./server { customer, engineer, install, with_server }
import ./stories { between, teach, tell }

test "floods list each flickering alarm once, as it was at the end of the period" with scenarios {
  with_server(() => {
    tell(
      install("m1", "adler"),
      "0 +W, 1 -W, 8 +W, 59 +A, 60 -A, 61 +A, 62 +B, 63 -A, 70 -B, 75 +B, 80 +C",
    )
    report = engineer().get("/machines/m1/floods?{between(5.0, 72.0)}")
    expect report.int_at("floods.size") == 1
    expect report.json_at("floods.0.alarms")
      == `[{"code":"A","raised_at":"2027-02-28T00:00:59.000Z","cleared_at":"2027-02-28T00:01:03.000Z","raises":2},`
        + `{"code":"B","raised_at":"2027-02-28T00:01:02.000Z","cleared_at":null,"raises":1}]`
    expect customer("biber").get("/machines/m1/floods").status() == 404
  })
}

test "followers are learned for each model, from the machines that the caller sees" with scenarios {
  with_server(() => {
    _ = teach(install("m1", "adler"))
    _ = install("m2", "biber")
    _ = install("m3", "adler", "FZ-800")
    (eva, biber) = (engineer(), customer("biber"))
    expect eva.get("/models/FZ-500/followers").json_at("links")
      == `[{"leader":"PUMP","follower":"FLOW","leader_floods":5,"after":5,"tied":0,"before":0}]`
    expect eva.get("/models/FZ-800/followers").int_at("links.size") == 0
    expect biber.get("/models/FZ-500/followers").int_at("links.size") == 0
    expect biber.get("/models/FZ-800/followers").status() == 404
  })
}

test "a fine clock teaches which tied candidate is likely, and all are still shown" with scenarios {
  with_server(() => {
    _ = teach(install("m1", "adler"))
    tell(install("m2", "biber", resolution_ms: 1000), "9000 +FLOW, 9000 +PUMP, 9001 stop")
    path = "/machines/m2/stoppages?{between(8000.0, 9500.0)}"
    (for_engineer, for_customer) = (engineer().get(path), customer("biber").get(path))
    for report in [for_engineer, for_customer] {
      expect report.json_at("stoppages.0.candidates") == `["FLOW","PUMP"]`
    }

    expect for_engineer.json_at("stoppages.0.likely") == `["PUMP"]`
    expect for_customer.json_at("stoppages.0.likely") == `["FLOW","PUMP"]`
  })
}

test "ties are settled by the last 30 days, or by up to 90 of a longer report" with scenarios {
  with_server(() => {
    _ = teach(install("m1", "adler"))
    tell(install("m2", "biber", resolution_ms: 1000), "9000 +FLOW, 9000 +PUMP, 9001 stop")
    eva = engineer()
    wait(24h * 92)
    for (from_day, to_day, likely) in [(29, 30, 1), (30, 31, 2), (0, 90, 1), (0, 91, 2)] {
      query = between(F64(from_day * 86_400), F64(to_day * 86_400))
      expect eva.get("/machines/m2/stoppages?{query}").int_at("stoppages.0.likely.size") == likely
    }
  })
}
