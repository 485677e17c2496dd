// These tests run the real server on a simulated network, disk and clock.
import json
import server/scenarios { Reply, TestClient, anonymous, as_user, kill, start }

const admin_token = "an-admin-token-for-tests"

fn with_server(scene: fn()) {
  scenarios.run(main, settings: ["ADMIN_TOKENS=root:{admin_token}"], scene)
}

fn with_token(name: Str, token: Str) -> TestClient {
  as_user(name).with_header("authorization", "Bearer {token}")
}

fn admin() -> TestClient { with_token("root", admin_token) }

fn register(serial: Str, customer: Str, model: Str = "FZ-500", resolution_ms: Int = 1) -> Reply {
  body =
    json.object().put("customer", customer).put("model", model).put("resolution_ms", resolution_ms)
  admin().put("/machines/{serial}", body.finish())
}

test "a machine can be corrected, but stays with its customer" with scenarios {
  with_server(() => {
    expect register("m1", "adler").status() == 201
    kill()
    start([])
    corrected = register("m1", "adler", "FZ-800", 1000)
    expect corrected.status() == 200 and corrected.text_at("model") == "FZ-800"
    expect register("m1", "biber").status() == 409
  })
}

test "a registration needs an administrator and valid fields" with scenarios {
  with_server(() => {
    body = `{"customer":"adler","model":"FZ-500","resolution_ms":1}`
    expect anonymous().put("/machines/m1", body).status() == 401
    expect with_token("eve", "not-the-token-of-an-admin").put("/machines/m1", body).status() == 401
    expect register("m1", "").status() == 400
    expect register("m1", "adler", resolution_ms: 0).status() == 400
  })
}
