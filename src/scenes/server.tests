// The tests in this folder run the real server on a simulated network, disk and clock. Each file
// has those of one subject. They share the helpers in this file, stories.tests and reports.tests.
import json
import server/scenarios { Reply, TestClient, as_user }
import ../main

const admin_token = "an-admin-token-for-tests"

pub fn with_server(scene: fn()) {
  scenarios.run(main.main, settings: ["ADMIN_TOKENS=root:{admin_token}"], scene)
}

// The server starts on data that an earlier release saved.
pub fn with_old_data(journal: [u8], scene: fn()) {
  scenarios.run(
    main.main,
    settings: ["ADMIN_TOKENS=root:{admin_token}"],
    files: [("data/state.1", journal)],
    scene,
  )
}

pub fn with_token(name: Str, token: Str) -> TestClient {
  as_user(name).with_header("authorization", "Bearer {token}")
}

pub fn admin() -> TestClient { with_token("root", admin_token) }

pub fn register(
  serial: Str,
  customer: Str,
  model: Str = "FZ-500",
  resolution_ms: Int = 1,
  halt_ms: Int? = none,
) -> Reply {
  var body =
    json.object().put("customer", customer).put("model", model).put("resolution_ms", resolution_ms)
  if halt_ms is some(ms) { body = body.put("halt_ms", ms) }
  admin().put("/machines/{serial}", body.finish())
}

pub fn issue_key(role: Str, name: Str?) -> Reply {
  body = json.object().put("role", role).put("label", "for a test")
  admin().post("/keys", (if name is some(text) { body.put("name", text) } else { body }).finish())
}

pub fn engineer() -> TestClient {
  with_token("engineer", issue_key("engineer", none).text_at("token"))
}

pub fn customer(name: Str) -> TestClient {
  with_token(name, issue_key("customer", name).text_at("token"))
}

// Registers a machine, and returns a client with its key.
pub fn install(
  serial: Str,
  owner: Str,
  model: Str = "FZ-500",
  resolution_ms: Int = 1,
  halt_ms: Int? = none,
) -> TestClient {
  expect register(serial, owner, model, resolution_ms, halt_ms).status() == 201
  with_token(serial, issue_key("machine", serial).text_at("token"))
}

pub const weekdays = `{"zone":"Europe/Berlin","weeks":[{"from":"2026-01-05","shifts":[`
  + `{"days":["mon","tue","wed","thu","fri"],"start":"06:00","end":"22:00"}]}],"extra":[],"closed":[]}`

pub const holiday = `{"start":"2026-12-24T00:00","end":"2027-01-04T00:00"}`

pub fn set_calendar(serial: Str, calendar: Str) -> Reply {
  reply = admin().put("/machines/{serial}/calendar", calendar)
  expect reply.status() == 200
  reply
}
