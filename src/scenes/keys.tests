// Issuing and revoking keys, and what each may change.
import server/scenarios
import ./server { admin, customer, engineer, install, issue_key, with_server, with_token }
import ./stories { batch_of, events_of, post_story, steps_of }

test "only an administrator manages keys and machines" with scenarios {
  with_server(() => {
    for client in [install("m1", "adler"), customer("adler"), engineer()] {
      expect client.post("/keys", `{"role":"engineer","label":"mine"}`).status() == 403
      expect client.get("/keys").status() == 403
      expect client.delete("/keys/1").status() == 403
      body = `{"customer":"adler","model":"X","resolution_ms":1}`
      expect client.put("/machines/m1", body).status() == 403
    }

    expect issue_key("customer", none).status() == 400
    expect issue_key("engineer", "adler").status() == 400
    expect issue_key("machine", "m9").status() == 409
  })
}

test "a key is shown once, and stops working when it's revoked" with scenarios {
  with_server(() => {
    issued = issue_key("customer", "adler")
    (id, token) = (issued.text_at("id"), issued.text_at("token"))
    listed = admin().get("/keys")
    expect listed.text_at("keys.0.id") == id and not listed.contains(token)

    adler = with_token("adler", token)
    expect adler.get("/machines").status() == 200
    expect admin().delete("/keys/{id}").status() == 204
    expect adler.get("/machines").status() == 401
  })
}

test "only a machine's own key reports for it" with scenarios {
  with_server(() => {
    m1 = install("m1", "adler")
    for other in [install("m2", "adler"), customer("adler"), engineer(), admin()] {
      expect other.post("/machines/m1/events", batch_of(events_of(steps_of("0 stop")))).status()
        == 403
    }

    expect post_story(m1, "0 stop").int_at("added") == 1
  })
}
