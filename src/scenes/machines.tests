// Registering machines, and who sees them.
import server/scenarios { anonymous, kill, start }
import ./server { admin, customer, engineer, install, register, with_server, with_token }
import ./stories { teach }

test "a machine can be corrected, but stays with its customer" with scenarios {
  with_server(() => {
    expect register("m1", "adler").status() == 201
    kill()
    start([])
    corrected = register("m1", "adler", "FZ-800", 1000)
    expect corrected.status() == 200 and corrected.text_at("model") == "FZ-800"
    expect register("m1", "biber").status() == 409
  })
}

test "a registration needs an administrator and valid fields" with scenarios {
  with_server(() => {
    body = `{"customer":"adler","model":"FZ-500","resolution_ms":1}`
    expect anonymous().put("/machines/m1", body).status() == 401
    expect with_token("eve", "not-the-token-of-an-admin").put("/machines/m1", body).status() == 401
    expect register("m1", "").status() == 400
    expect register("m1", "adler", resolution_ms: 0).status() == 400
  })
}

test "a machine's halt is 5 seconds until it's given another, which it keeps" with scenarios {
  with_server(() => {
    expect register("m1", "adler").int_at("halt_ms") == 5000
    expect register("m1", "adler", halt_ms: 120_000).int_at("halt_ms") == 120_000
    expect register("m1", "adler", "FZ-800").int_at("halt_ms") == 120_000
    kill()
    start([])

    saved = `{"serial":"m1","customer":"adler","model":"FZ-800","resolution_ms":1,"halt_ms":120000}`
    for halt in ["999", "120001", "5000.5", `"8000"`, "null"] {
      body = `{"customer":"adler","model":"X","resolution_ms":1,"halt_ms":` + halt + "}"
      expect admin().put("/machines/m1", body).status() == 400
      expect admin().get("/machines/m1").body == saved
    }

    expect register("m1", "adler", halt_ms: 1000).status() == 200
    expect customer("adler").get("/machines").int_at("machines.0.halt_ms") == 1000
  })
}

test "an engineer sees every machine, a customer its own, and a machine none" with scenarios {
  with_server(() => {
    machine = install("m1", "adler")
    _ = install("m2", "biber")
    expect engineer().get("/machines").int_at("machines.size") == 2

    biber = customer("biber")
    own = biber.get("/machines")
    expect own.int_at("machines.size") == 1 and own.text_at("machines.0.serial") == "m2"
    expect biber.get("/machines/m2").status() == 200
    expect biber.get("/machines/m1").status() == 404
    expect biber.get("/machines/m1").body == biber.get("/machines/m3").body
    expect machine.get("/machines/m1").status() == 404
  })
}

test "a model is known by its whole name" with scenarios {
  with_server(() => {
    _ = teach(install("m1", "adler", "FZ-500"))
    eva = engineer()
    expect eva.get("/models/FZ-50/causes").status() == 404
    _ = install("m2", "adler", "FZ-50")
    expect eva.get("/models/FZ-50/causes").int_at("lost_ms") == 0
  })
}
