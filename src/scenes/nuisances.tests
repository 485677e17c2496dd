// Which codes are called nuisances, and why.
import json
import server/scenarios
import ./reports { places }
import ./server { admin, customer, engineer, install, register, with_server }
import ./stories { between, events_of, post_events, steps_of, teach, tell }
import ../slow_model { Step }

// Installs a machine that goes through this story each hour, and lists its nuisances up to `to`.
fn hourly_nuisances(
  serial: Str,
  story: Str,
  hours: Int = 10,
  resolution_ms: Int = 1,
  to: F64 = 36_000.0,
) -> List<Text> {
  steps = List
    .filled_by(hours, hour => (1h * hour).ms())
    .flat_map(offset => steps_of(story).map(it => Step { ..it, at: it.at + offset }))
  machine = install(serial, "adler", serial, resolution_ms)
  expect post_events(machine, events_of(steps)).status() == 200
  reply = admin().get("/models/{serial}/nuisances?{between(0.0, to)}")
  json.decode<slow_model.Nuisances>(reply.body).nuisances
    .map(it => "{it.code} {it.reasons.join("+")} {it.occurrences} {it.in_normal_production}")
}

test "nuisance codes are listed, even one that has said nothing for a year" with scenarios {
  with_server(() => {
    m1 = install("m1", "adler")
    _ = teach(m1)
    tell(m1, List.filled_by(20, i => "{100 + i} +DOOR, {100 + i}.5 -DOOR").join(", "))
    tell(install("m2", "biber"), "-31536000 start, -31536000 +BATTERY")

    path = "/models/FZ-500/nuisances?{between(0.0, 7200.0)}"
    expect engineer().get(path).json_at("nuisances")
      == `[{"code":"DOOR","reasons":["flickering"],"raises":20,"occurrences":1,`
        + `"in_normal_production":1,"longest_standing_ms":19500,"machines":["m1"]},`
        + `{"code":"BATTERY","reasons":["standing"],"raises":0,"occurrences":0,`
        + `"in_normal_production":0,"longest_standing_ms":7200000,"machines":["m2"]}]`

    own = customer("biber").get(path)
    expect own.int_at("nuisances.size") == 1 and own.text_at("nuisances.0.code") == "BATTERY"
  })
}

test "a code isn't harmless if a stop follows within two minutes, even after the period"
    with scenarios {
  with_server(() => {
    pump = "0 start, 594 +PUMP, 600 stop, 890 -PUMP, 900 start"
    expect hourly_nuisances("m1", pump).is_empty()
    expect hourly_nuisances("m2", pump.replace("594", "480")).is_empty()
    expect hourly_nuisances("m3", pump.replace("594", "480"), to: 32_900.0).is_empty()
    expect hourly_nuisances("m4", pump.replace("594", "479.999")) == ["PUMP harmless 10 10"]

    coarse = "0 start, 540 +PUMP, 600 stop, 840 -PUMP, 900 start"
    expect hourly_nuisances("m5", coarse, resolution_ms: 60_000).is_empty()
  })
}

test "a code is harmless though it also comes in stoppages, too late to have caused them"
    with scenarios {
  with_server(() => {
    pulses = "0 start, 100 +MIST, 101 -MIST, 600 stop, 700 +MIST, 701 -MIST, 900 start"
    expect hourly_nuisances("m1", pulses) == ["MIST harmless 20 10"]
    expect hourly_nuisances("m2", pulses, hours: 9).is_empty()
    expect hourly_nuisances("m3", pulses.replace("700", "602")).is_empty()
  })
}

test "an alarm in the halt isn't in normal production, though the stop comes after the period"
    with scenarios {
  with_server(() => {
    pulses = List.filled_by(10, i => "{60 * i + 10} +A, {60 * i + 11} -A").join(", ")
    tell(install("m1", "adler"), "0 start, {pulses}, 700 +A, 705 stop")
    report = engineer().get("/models/FZ-500/nuisances?{between(0.0, 700.001)}")
    expect report.int_at("nuisances.0.occurrences") == 11
    expect report.int_at("nuisances.0.in_normal_production") == 10

    // The machine ran on after the other ten, which is enough.
    expect report.json_at("nuisances.0.reasons") == `["harmless"]`
  })
}

test "the fault behind a slow halt is no nuisance, and is the cause once the halt reaches it"
    with scenarios {
  with_server(() => {
    (m1, eva) = (install("m1", "adler", halt_ms: 7999), engineer())
    stops = List.filled_by(10, i => {
      (fault, reset) = ("{i}592 +SPINDLE, {i}599 +FEED", "{i}890 -SPINDLE, {i}890 -FEED")
      "{fault}, {i}600 stop, {reset}, {i}900 start"
    })

    tell(m1, "0 start, {stops.join(", ")}")
    expect places(eva.get("/models/FZ-500/causes")) == ["FEED 3000000 10"]
    expect eva.get("/models/FZ-500/nuisances").json_at("nuisances") == "[]"

    expect register("m1", "adler", halt_ms: 8000).status() == 200
    expect places(eva.get("/models/FZ-500/causes")) == ["SPINDLE 3000000 10"]
    expect eva.get("/models/FZ-500/nuisances").json_at("nuisances") == "[]"
  })
}
