// The routes by which an administrator issues and revokes keys.
import codec
import error
import json { Json }
import server/auth
import server/http { Request, Response, Staff }
import server/verbs { Verbs }
import ./names { Name }
import ./state { ApiKey, database, Holder, Label }

pub fn add_routes(edit router: http.Router<Text>) {
  router.write("POST /keys", issue)
  router.read("GET /keys", list)
  router.write("DELETE /keys/:id", revoke)
}

type Role = engineer | customer | machine

// `name` is the customer, or the machine's serial number. An engineer's key has none.
data NewKey is Json { role: Role, name: Name?, label: Label }
data KeyReply is Json { id: Text, role: Role, name: Text?, label: Text }
data KeysReply is Json { keys: List<KeyReply> }

fn NewKey.holder(self) -> Holder {
  match (@role, @name) {
    (:engineer, none) => :engineer
    (:customer, some(name)) => :customer(name)
    (:machine, some(serial)) => :machine(serial)
    (:engineer, some(_)) =>
      fail error.bad_request("An engineer's key sees every machine, and takes no name.")
    (_, none) => fail error.bad_request("This key needs the name of its customer or machine.")
  }
}

fn reply_for(id: Str, key: ApiKey) -> KeyReply {
  match key.holder {
    :engineer => KeyReply { id, role: :engineer, name: none, label: key.label }
    :customer(name) => KeyReply { id, role: :customer, name, label: key.label }
    :machine(serial) => KeyReply { id, role: :machine, name: serial, label: key.label }
  }
}

fn issue(caller: Staff<Text>, request: Request, sent: NewKey) -> Response {
  holder = sent.holder()
  token = auth.new_token()
  database.write(request, caller, (state, tx) => {
    if holder is :machine(serial) and not state.machines.has(serial) {
      fail error.conflict("Register the machine first.", code: "unknown_machine")
    }

    id = tx.new_id()
    key = ApiKey { hash: codec.hex(token.hash), holder, label: sent.label }
    state.keys.insert(id, key)
    http.json_of(201, reply_for(id, key)).with_token("token", token)
  })
}

fn list(_: Staff<Text>, request: Request) -> KeysReply {
  database.read(request, state => {
    KeysReply { keys: state.keys.all().map(row => reply_for(row.key(), row.value())) }
  })
}

fn revoke(caller: Staff<Text>, request: Request, id: Str) -> Response {
  database.write(request, caller, (state, _) => {
    _ = error.found(state.keys.get(id))
    state.keys.remove(id)
    http.empty(204)
  })
}
