// First Alarm in the Flood: condenses machine alarms into stoppages, and ranks their likely first
// causes by lost time. NOTES.md has the rules that must always hold.

import codec
import cores
import settings
import system
import server/auth
import server/config
import server/http
import server/saved_state
import server/saved_state_disk
import ./api_keys
import ./calendars
import ./cause_reports
import ./events
import ./machine_reports
import ./machines
import ./model_reports
import ./state { admin_role, database }

fn add_routes(edit router: http.Router<Text>) {
  machines.add_routes(edit router)
  calendars.add_routes(edit router)
  api_keys.add_routes(edit router)
  events.add_routes(edit router)

  // A report may read millions of events. `cpu` only limits how long it holds up other requests,
  // as it does to write its JSON, and under load it gives way to the machines' posts.
  limits = http.Options { cpu: 2s, time_limit: 5m, memory: 1 << 30, priority: :low }
  router.with(limits, reports => {
    machine_reports.add_routes(edit reports)
    cause_reports.add_routes(edit reports)
    model_reports.add_routes(edit reports)
  })

  router.health("/healthz", () => true)
}

// An administrator is known by name, and anyone else by the id of their key.
fn sign_in(admins: config.Tokens, request: http.SignInRequest) -> auth.SignIn<Text> {
  if auth.verify_token(request.bearer(), admins) is some(proof) {
    return auth.by_proof(proof, admin_role)
  }

  auth.by_hash(request.bearer(), hash => {
    (id, _) = database.state().keys.find(it => it.hash, codec.hex(hash)) else return :unknown
    :found(id, 0)
  })
}

fn main() {
  system.private_file_modes()  // so that this machine's other users can't read what it saves
  host = settings.host("HOST") else "127.0.0.1"
  port = settings.port("PORT") else 8080
  admins = config.tokens_from_env("ADMIN_TOKENS")
  http_config = http.Config {
    max_body: 65_536,
    staff_role: admin_role,
    logged_params: ["serial", "id"],
  }

  // Check the settings first, since opening the data may upgrade it, and that can't be undone.
  http_config.validate(host)
  with saved_state.Store = saved_state_disk.open(database) {
    cores.each(config.core_count(port), _ => {
      http.serve(
        host,
        port,
        http_config,
        request => sign_in(admins, request),
        http.coded_errors,
        add_routes,
        store: database.upkeep(),
      )
    })
  }
}
