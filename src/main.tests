// These tests run the real server on a simulated network, disk and clock.
import json
import server/scenarios { Reply, TestClient, anonymous, as_user, kill, start }

const admin_token = "an-admin-token-for-tests"

fn with_server(scene: fn()) {
  scenarios.run(main, settings: ["ADMIN_TOKENS=root:{admin_token}"], scene)
}

fn with_token(name: Str, token: Str) -> TestClient {
  as_user(name).with_header("authorization", "Bearer {token}")
}

fn admin() -> TestClient { with_token("root", admin_token) }

fn register(serial: Str, customer: Str, model: Str = "FZ-500", resolution_ms: Int = 1) -> Reply {
  body =
    json.object().put("customer", customer).put("model", model).put("resolution_ms", resolution_ms)
  admin().put("/machines/{serial}", body.finish())
}

fn issue_key(role: Str, name: Str?) -> Reply {
  body = json.object().put("role", role).put("label", "for a test")
  admin().post("/keys", (if name is some(text) { body.put("name", text) } else { body }).finish())
}

fn engineer() -> TestClient {
  with_token("engineer", issue_key("engineer", none).text_at("token"))
}

fn customer(name: Str) -> TestClient {
  with_token(name, issue_key("customer", name).text_at("token"))
}

// Registers a machine, and returns a client with its key.
fn install(serial: Str, owner: Str, model: Str = "FZ-500", resolution_ms: Int = 1) -> TestClient {
  expect register(serial, owner, model, resolution_ms).status() == 201
  with_token(serial, issue_key("machine", serial).text_at("token"))
}

test "a machine can be corrected, but stays with its customer" with scenarios {
  with_server(() => {
    expect register("m1", "adler").status() == 201
    kill()
    start([])
    corrected = register("m1", "adler", "FZ-800", 1000)
    expect corrected.status() == 200 and corrected.text_at("model") == "FZ-800"
    expect register("m1", "biber").status() == 409
  })
}

test "a registration needs an administrator and valid fields" with scenarios {
  with_server(() => {
    body = `{"customer":"adler","model":"FZ-500","resolution_ms":1}`
    expect anonymous().put("/machines/m1", body).status() == 401
    expect with_token("eve", "not-the-token-of-an-admin").put("/machines/m1", body).status() == 401
    expect register("m1", "").status() == 400
    expect register("m1", "adler", resolution_ms: 0).status() == 400
  })
}

test "an engineer sees every machine, a customer its own, and a machine none" with scenarios {
  with_server(() => {
    machine = install("m1", "adler")
    _ = install("m2", "biber")
    expect engineer().get("/machines").int_at("machines.size") == 2

    biber = customer("biber")
    own = biber.get("/machines")
    expect own.int_at("machines.size") == 1 and own.text_at("machines.0.serial") == "m2"
    expect biber.get("/machines/m2").status() == 200
    expect biber.get("/machines/m1").status() == 404
    expect biber.get("/machines/m1").body == biber.get("/machines/m3").body
    expect machine.get("/machines/m1").status() == 404
  })
}

test "only an administrator manages keys and machines" with scenarios {
  with_server(() => {
    for client in [install("m1", "adler"), customer("adler"), engineer()] {
      expect client.post("/keys", `{"role":"engineer","label":"mine"}`).status() == 403
      expect client.get("/keys").status() == 403
      expect client.delete("/keys/1").status() == 403
      body = `{"customer":"adler","model":"X","resolution_ms":1}`
      expect client.put("/machines/m1", body).status() == 403
    }

    expect issue_key("customer", none).status() == 400
    expect issue_key("engineer", "adler").status() == 400
    expect issue_key("machine", "m9").status() == 409
  })
}

test "a key is shown once, and stops working when it's revoked" with scenarios {
  with_server(() => {
    issued = issue_key("customer", "adler")
    (id, token) = (issued.text_at("id"), issued.text_at("token"))
    listed = admin().get("/keys")
    expect listed.text_at("keys.0.id") == id and not listed.contains(token)

    adler = with_token("adler", token)
    expect adler.get("/machines").status() == 200
    expect admin().delete("/keys/{id}").status() == 204
    expect adler.get("/machines").status() == 401
  })
}
