// Passing over codes with `ignore`. Its effect on a failed restart is in failed_restarts.tests.
import json
import server/scenarios
import ./reports { column, list_of, nothing_unexplained, places, ranking_of, totals, totals_for }
import ./server { admin, customer, engineer, install, set_calendar, weekdays, with_server }
import ./stories {
  batch_of, events_of, first_2000_seconds, ignoring, in_november, install_alone, steps_of, tell,
}
import ../slow_model

const mist = "0 start, 597 +MIST, 598 +PUMP, 598.5 -MIST, 599 +FLOW, 600 stop, "
  + "890 -PUMP, 890 -FLOW, 900 start"

test "an ignored code's blame passes to the next alarm, and its time stays the same"
    with scenarios {
  with_server(() => {
    install_alone("m1", mist)
    for (codes, ignored, blamed) in [
      ("", "[]", "MIST"),
      ("MIST", `["MIST"]`, "PUMP"),
      ("MIST PUMP", `["MIST","PUMP"]`, "FLOW"),
      ("MIST PUMP FLOW", `["FLOW","MIST","PUMP"]`, ""),
    ] {
      (list, ranking) = (list_of("m1", ignoring(codes)), ranking_of("m1", ignoring(codes)))
      named = blamed.words().map(code => Text(code))
      expect column(list, "candidates") == [json.encode(named)]
      expect column(list, "likely") == [json.encode(named)]
      expect places(ranking) == named.map(code => "{code} 300000 1")
      expect ranking.json_at("unexplained")
        == if named.is_empty() {
          `{"lost_ms":300000,"stoppages":1,"open_ms":0,"open_machines":[]}`
        } else {
          nothing_unexplained
        }

      expect json.decode<slow_model.Stoppages>(list.body).stoppages[0].alarms.map(it => it.code)
        == ["MIST", "PUMP", "FLOW"]
      for report in [list, ranking] {
        expect report.json_at("ignored") == ignored and totals(report) == [300s, 0s, 2000s]
      }
    }
  })
}

test "the blame only passes to an alarm that came in time" with scenarios {
  with_server(() => {
    for i, (ending, candidates) in [
      ("602 +AIR, 900 start", `["AIR"]`),
      ("602.001 +AIR, 900 start", "[]"),
      ("601 start, 601.5 +AIR", "[]"),
    ] {
      install_alone("m{i}", "0 start, 599 +MIST, 600 stop, {ending}")
      expect column(list_of("m{i}", ignoring("MIST")), "candidates") == [candidates]
      expect ranking_of("m{i}", ignoring("MIST")).int_at("unexplained.stoppages")
        == if candidates == "[]" { 1 } else { 0 }
    }
  })
}

test "ignoring codes that aren't candidates changes only `ignored`" with scenarios {
  with_server(() => {
    install_alone("m1", "0 start, 10 +OIL, 598 +PUMP, 599 +MIST, 600 stop, 900 start")
    list = list_of("m1", ignoring("OIL MIST NEVER MIST"))
    expect column(list, "candidates") == [`["PUMP"]`] and column(list, "standing") == [`["OIL"]`]
    expect list.text_at("stoppages.0.alarms.0.code") == "PUMP"
    expect list.text_at("stoppages.0.alarms.1.code") == "MIST"
    expect list.body
      == list_of("m1").body.replace(`"ignored":[]`, `"ignored":["MIST","NEVER","OIL"]`)
  })
}

test "ignoring holds for one request, over the machines that its caller sees" with scenarios {
  with_server(() => {
    tell(install("m1", "adler"), mist)
    tell(install("m2", "biber"), "0 start, 599 +PUMP, 600 stop, 660 start")
    (eva, causes) = (engineer(), "/models/FZ-500/causes")
    all = eva.get("{causes}?{ignoring("MIST")}")
    expect places(all) == ["PUMP 360000 2"] and all.json_at("causes.0.machines") == `["m1","m2"]`
    own = customer("adler").get("{causes}?{ignoring("MIST")}")
    expect places(own) == ["PUMP 300000 1"] and own.json_at("causes.0.machines") == `["m1"]`
    expect places(eva.get("{causes}?{first_2000_seconds}")) == ["MIST 300000 1", "PUMP 60000 1"]

    for path in ["/machines/m1/floods", "/models/FZ-500/followers", "/models/FZ-500/nuisances"] {
      for codes in ["MIST", "A%0AB"] {
        expect eva.get("{path}?{ignoring(codes)}").body
          == eva.get("{path}?{first_2000_seconds}").body
      }
    }
  })
}

test "ignoring a night's only alarm leaves its lost time unexplained" with scenarios {
  with_server(() => {
    night = "05T21:50:00 stop, 05T21:50:01 +DOOR, 05T21:51:00 -DOOR, 06T06:00:00 start"
    tell(install("m1", "adler", "m1"), "05T06:00:00 start, {night}")
    _ = set_calendar("m1", weekdays)
    period = in_november("05T06:00:00", "06T07:00:00")
    expect places(ranking_of("m1", period)) == ["DOOR 600000 1"]

    ranking = ranking_of("m1", ignoring("DOOR", period))
    expect places(ranking).is_empty()
    expect ranking.json_at("unexplained")
      == `{"lost_ms":600000,"stoppages":1,"open_ms":0,"open_machines":[]}`
    for query in [period, ignoring("DOOR", period)] {
      expect totals_for("m1", query) == [600s, 28_800s, 61_200s]
    }
  })
}

test "an ignored code matches only as the machine spells it" with scenarios {
  with_server(() => {
    events = events_of(steps_of("0 start, 598 +X, 599 +PUMP, 600 stop, 900 start"))
    body = batch_of(events).replace(`"X"`, `"Öl, zu wenig"`)
    expect install("m1", "adler").post("/machines/m1/events", body).status() == 200
    list = list_of("m1", ignoring("%C3%96l%2C%20zu%20wenig"))
    expect column(list, "candidates") == [`["PUMP"]`]
    expect list.json_at("ignored") == `["Öl, zu wenig"]`

    install_alone("m2", mist)
    for code in ["mist", "MIS", "MIST%20", "MIST,PUMP"] {
      expect column(list_of("m2", ignoring(code)), "candidates") == [`["MIST"]`]
    }
  })
}

test "up to 20 values may be ignored, and each has to be a code" with scenarios {
  with_server(() => {
    install_alone("m1", mist)
    longest = List.filled_by(20, i => i.zero_pad(64)).join(" ")
    for path in ["/machines/m1/stoppages", "/machines/m1/causes", "/models/m1/causes"] {
      expect admin().get("{path}?{ignoring(longest)}").int_at("ignored.size") == 20
      for codes in [
        "{longest} A",
        "A ".repeat(21),
        "A".repeat(65),
        "%C3%96".repeat(33),
        "A%0AB",
        "A%7F",
        "%00",
        "%FF",
      ] {
        expect admin().get("{path}?{ignoring(codes)}").status() == 400
      }

      for query in ["ignore=", "ignore", "ignore=A&ignore=", "ignore=&ignore=A"] {
        expect admin().get("{path}?{query}").status() == 400
      }
    }
  })
}
